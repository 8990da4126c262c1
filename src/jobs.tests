import json
import sha256
import sim
import tasks
import server/saved_state
import server/scenarios {
  Reply, TestClient, becomes_true, day, kill, set_disk_fault, start, stored_rows, wait,
}
import /test/sample_rings { empty_ring, fixing, north_json, north_ring, south_ring, want }
import ./replies { PlanReply }
import ./ring
import ./scenes {
  checked_answer, checked_plan, crowded_ring, plan_now, queue_job, result_now, sign_up, with_server,
}

test "an unchanged ring gets its earlier plan back, even reordered and after a restart"
    with scenarios {
  with_server(() => {
    ann = sign_up("ann")
    earlier = checked_plan(ann, queue_job(ann, "north", crowded_ring()), crowded_ring())
    wait(day)
    kill()
    start([])

    var reordered = crowded_ring()
    reordered.lightpaths.reverse()
    again = ann.post("/rings/north/jobs", json.encode(reordered))
    expect again.status() == 200 and json.decode<PlanReply>(again.body) == earlier
    expect stored_rows("jobs").size == 1
  })
}

test "any change to a ring, its name or its operator gets a new job" with scenarios {
  with_server(() => {
    ann = sign_up("ann")
    var ids = Set<Text>()
    for (before, after) in [
      (`"nodes":4`, `"nodes":4`),
      (`"nodes":4`, `"nodes":5`),
      (`"channels":8`, `"channels":9`),
      (`"id":"c"`, `"id":"d"`),
      (`"from":1`, `"from":2`),
      (`"to":3`, `"to":2`),
      (`"counterclockwise"`, `"clockwise"`),
      (`"channel":5`, `"channel":6`),
      (`"channel":1`, `"channel":1,"fixed":true`),
    ] {
      ids.add(ann.post("/rings/north/jobs", north_json.replace(before, after)).text_at("job.id"))
    }

    ids.add(ann.post("/rings/south/jobs", north_json).text_at("job.id"))
    ids.add(sign_up("bo").post("/rings/north/jobs", north_json).text_at("job.id"))
    expect ids.size == 11
  })
}

test "a room job is reused only for the same `wanted`, and is current in turn with repacks"
    with scenarios {
  with_server(() => {
    ann = sign_up("ann")
    var posted = south_ring([want("x", 1, 3)])
    first = checked_answer(ann, queue_job(ann, "north", posted), posted)
    repack = queue_job(ann, "north", south_ring(none))
    expect repack != first.job.id and not plan_now(ann, first.job.id).job.is_current
    kill()
    start([])

    posted.lightpaths.reverse()
    again = ann.post("/rings/north/jobs", json.encode(posted))
    expect again.status() == 200 and json.decode<PlanReply>(again.body) == first
    expect not plan_now(ann, repack).job.is_current

    for other in [
      want("y", 1, 3),
      want("x", 2, 3),
      want("x", 1, 4),
      want("x", 1, 3, :counterclockwise),
    ] {
      _ = queue_job(ann, "north", south_ring([other]))
    }

    expect stored_rows("jobs").size == 6
  })
}

test "of a room job and a repack that are posted at once, just one ends up current" with scenarios {
  with_server(() => {
    (ann, room) = (sign_up("ann"), south_ring([want("x", 1, 3)]))
    ids = simulate(
      only: [],
      () => tasks.map([room, south_ring(none), room], posted => queue_job(ann, "north", posted)),
    )
    expect ids[0] == ids[2] and stored_rows("jobs").size == 2
    expect checked_answer(ann, ids[0], room).job.is_current != plan_now(ann, ids[1]).job.is_current
  })
}

test "a ring that's posted several times at once gets one job" with scenarios {
  with_server(() => {
    ann = sign_up("ann")
    ids = simulate(only: [], () => tasks.map_index(3, _ => queue_job(ann, "north", crowded_ring())))
    expect Set.of(ids).size == 1 and stored_rows("jobs").size == 1
  })
}

test "only the job for the occupancy that was posted last is current" with scenarios {
  with_server(() => {
    ann = sign_up("ann")
    first = queue_job(ann, "north", crowded_ring())
    second = ann.post("/rings/north/jobs", north_json).text_at("job.id")
    _ = queue_job(ann, "south", crowded_ring())
    expect not plan_now(ann, first).job.is_current and plan_now(ann, second).job.is_current

    expect queue_job(ann, "north", crowded_ring()) == first
    expect plan_now(ann, first).job.is_current and not plan_now(ann, second).job.is_current
  })
}

test "a job has a result once it's done, which is what its steps leave lit" with scenarios {
  with_server(() => {
    ann = sign_up("ann")
    set_disk_fault(:slow(2s))
    id = queue_job(ann, "north", crowded_ring())
    for status in [Status.queued, :searching] {
      expect becomes_true(1m, () => plan_now(ann, id).job.status == status)
      early = ann.get("/jobs/{id}/result")
      expect early.status() == 409 and early.text_at("error") == "not_done"
    }

    expect sign_up("bo").get("/jobs/{id}/result").status() == 404
    steps = checked_plan(ann, id, crowded_ring()).steps
    var expected = crowded_ring()
    expected.lightpaths.sort_by(path => path.id[..])
    for edit path in expected.lightpaths {
      if steps.last_where(step => step.lightpath == path.id) is some(last) {
        path.channel = last.light
      }
    }

    expect result_now(ann, id) == expected
    expect checked_plan(ann, queue_job(ann, "north", expected), expected).steps.is_empty()
  })
}

test "jobs are listed newest first, by page and by ring" with scenarios {
  with_server(() => {
    ann = sign_up("ann")
    ids = ["north", "south", "east"].map(ring => queue_job(ann, ring, crowded_ring()))
    first = ann.get("/jobs?limit=2")
    expect first.text_at("jobs.0.id") == ids[2] and first.text_at("jobs.1.id") == ids[1]
    rest = ann.get("/jobs?limit=2&from={first.text_at("next")}")
    expect rest.text_at("jobs.0.id") == ids[0] and rest.json_at("next") == "null"
    south = ann.get("/jobs?ring=south")
    expect south.int_at("jobs.size") == 1 and south.text_at("jobs.0.id") == ids[1]
  })
}

// Posts as many jobs as an operator may keep, and returns their ids once they're done.
fn fill_with_jobs(operator: TestClient) -> List<Text> {
  ids = List.filled_by(1000, i => queue_job(operator, "r{i}", empty_ring))
  for id in ids { _ = checked_plan(operator, id, empty_ring) }
  ids
}

test "an operator with 1,000 jobs still gets their plans, but no new job until one is deleted"
    with scenarios {
  set_time_limit(120s)
  with_server(() => {
    bob = sign_up("bob")
    ids = fill_with_jobs(bob)
    refused = bob.post("/rings/north/jobs", north_json)
    expect refused.status() == 409 and refused.text_at("error") == "conflict"

    again = bob.post("/rings/r0/jobs", json.encode(empty_ring))
    expect again.status() == 200 and again.json_at("steps") == "[]"

    expect bob.delete("/jobs/{ids[1]}").status() == 204
    expect bob.post("/rings/north/jobs", north_json).status() == 202
  })
}

fn ids_on(page: Reply) -> List<Text> {
  List.filled_by(page.int_at("jobs.size"), i => page.text_at("jobs.{i}.id"))
}

test "a page lists 50 jobs, or from 1 to 200, and the pages list each of 1,000 once"
    with scenarios {
  set_time_limit(120s)
  with_server(() => {
    bob = sign_up("bob")
    newest_first = fill_with_jobs(bob).reversed()
    usual = bob.get("/jobs")
    expect ids_on(usual) == newest_first[..50] and usual.json_at("next") != "null"

    var page = bob.get("/jobs?limit=200"), listed = ids_on(page)
    for _ in 2..=5 {
      page = bob.get("/jobs?limit=200&from={page.text_at("next")}")
      listed.append(ids_on(page))
    }

    expect listed == newest_first and page.json_at("next") == "null"
    for limit in [0, 201] {
      refused = bob.get("/jobs?limit={limit}")
      expect refused.status() == 400 and refused.text_at("field") == "limit"
    }

    nowhere = bob.get("/jobs?ring=nowhere")
    expect nowhere.status() == 200 and ids_on(nowhere).is_empty()
  })
}

test "a job that's deleted during its search, or whose operator leaves, is gone for good"
    with scenarios {
  with_server(() => {
    ann = sign_up("ann")
    since = scenarios.checkpoint()
    path = each("job", "account")
    simulate(only: [], () => {
      id = queue_job(ann, "north", crowded_ring())
      expect ann.delete(if path == "job" { "/jobs/{id}" } else { "/me" }).status() == 204
    })

    wait(30s)
    for table in ["jobs", "occupancies", "rounds", "current"] {
      expect stored_rows(table).is_empty()
    }

    expect not since.was_logged("failed")
  })
}

test "deleting an outdated job leaves the current one current" with scenarios {
  with_server(() => {
    ann = sign_up("ann")
    outdated = ann.post("/rings/north/jobs", north_json).text_at("job.id")
    latest = queue_job(ann, "north", crowded_ring())
    expect ann.delete("/jobs/{outdated}").status() == 204
    expect ann.delete("/jobs/{outdated}").status() == 404
    expect checked_plan(ann, latest, crowded_ring()).job.is_current
  })
}

// Stored jobs are found by this hash, so a field that's added later has to stay out of it.
test "a ring with none wanted or fixed has the fingerprint of its JSON without those fields" {
  posted = intake.check_occupancy(north_ring())
  expect posted.survey.fingerprint == sha256.sha256(north_json.replace("\n", "").replace(" ", ""))
}

test "a job is reused only if the same lightpaths are fixed" with scenarios {
  with_server(() => {
    (ann, north) = (sign_up("ann"), north_ring())
    first = checked_plan(ann, queue_job(ann, "north", north), north)
    unmarked = ann.post("/rings/north/jobs", north_json.replace(`"to"`, `"fixed":false,"to"`))
    expect unmarked.status() == 200 and json.decode<PlanReply>(unmarked.body) == first

    var c_fixed = fixing(north_ring(), ["c"])
    second = checked_plan(ann, queue_job(ann, "north", c_fixed), c_fixed)
    expect second.job.id != first.job.id and not plan_now(ann, first.job.id).job.is_current
    kill()
    start([])

    c_fixed.lightpaths.reverse()
    again = ann.post("/rings/north/jobs", json.encode(c_fixed))
    expect again.status() == 200 and json.decode<PlanReply>(again.body) == second
  })
}

test "a failed job isn't reused" {
  var state = State {}, tx = saved_state.fake_tx("ann", Moment.epoch())
  posted = intake.check_occupancy(crowded_ring())
  first = post(edit state, edit tx, "north", posted, Quota {})
  give_up(edit state, tx, first)
  second = post(edit state, edit tx, "north", posted, Quota {})
  expect second != first and due(state, 4) == [("ann", second)]
}

test "a job that's over can't be begun or ended again" {
  var state = State {}, tx = saved_state.fake_tx("ann", Moment.epoch())
  id = post(edit state, edit tx, "north", intake.check_occupancy(crowded_ring()), Quota {})
  give_up(edit state, tx, id)
  expect begin(edit state, tx, id) fails error.Error { status: 409, .. }
  expect give_up(edit state, tx, id) fails error.Error { status: 409, .. }
}

test "a job takes only a plan for its own occupancy, which adds to the steps that it has" {
  var state = State {}, tx = saved_state.fake_tx("ann", Moment.epoch())
  small = north_ring()
  id = post(edit state, edit tx, "north", intake.check_occupancy(small), Quota {})
  _ = begin(edit state, tx, id)
  (b_down, c_down) =
    (Retune { path: 1, light: 2, release: 5 }, Retune { path: 2, light: 1, release: 8 })
  first = Plan(ring.Ring(small)).followed_by([b_down])
  add_steps(edit state, tx, id, first)

  wrong = each(
    first,
    Plan(first.start),
    Plan(first.start).followed_by([c_down, b_down]),
    Plan(ring.Ring(Occupancy { ..small, nodes: 5 })).followed_by([b_down, c_down]),
  )
  expect add_steps(edit state, tx, id, wrong) fails error.Error { status: 409, .. }
  add_steps(edit state, tx, id, first.followed_by([c_down]))
  expect steps_of(state, access.writer_for(tx), id) == [b_down, c_down]
}

test "a fingerprint alone never gets a ring another's plan" {
  var state = State {}, tx = saved_state.fake_tx("ann", Moment.epoch())
  posted = intake.check_occupancy(crowded_ring())
  id = post(edit state, edit tx, "north", posted, Quota {})

  sim.allow_panics(1)

  // As if another ring had the same hash.
  state.occupancies.put(("ann", id), Private("ann", north_ring()))
  expect tasks.isolated(
    () => earlier_job(state, access.writer_for(tx), "north", posted)
  ) fails tasks.StopReport { .. }
}

test "a job is done only once it has saved every step of a complete plan" {
  var state = State {}, tx = saved_state.fake_tx("ann", Moment.epoch())
  small = north_ring()
  id = post(edit state, edit tx, "north", intake.check_occupancy(small), Quota {})
  _ = begin(edit state, tx, id)
  halfway = Plan(ring.Ring(small)).followed_by([Retune { path: 1, light: 2, release: 5 }])
  expect halfway.as_complete() is none
  complete = try halfway.followed_by([Retune { path: 2, light: 1, release: 8 }]).as_complete()

  add_steps(edit state, tx, id, halfway)
  expect finish(edit state, tx, id, complete) fails error.Error { status: 409, .. }
  add_steps(edit state, tx, id, complete.plan)
  finish(edit state, tx, id, complete)
  expect get(state, access.writer_for(tx), id).status is :done
  expect give_up(edit state, tx, id) fails error.Error { status: 409, .. }
}

test "a room job takes only its own answer, once, and never a repack's steps" {
  var state = State {}, tx = saved_state.fake_tx("ann", Moment.epoch())
  (posted, other) = (south_ring([want("x", 1, 3)]), south_ring([want("y", 1, 3)]))
  steps = Plan(ring.Ring(posted)).followed_by([Retune { path: 1, light: 1, release: 2 }])
  own = try answer.check_answer(posted, steps, [:placed(2, 1)])
  others = try answer.check_answer(other, steps, [:placed(2, 1)])

  id = post(edit state, edit tx, "north", intake.check_occupancy(posted), Quota {})
  expect save_answer(edit state, tx, id, own) fails error.Error { status: 409, .. }
  _ = begin(edit state, tx, id)
  expect save_answer(edit state, tx, id, others) fails error.Error { status: 409, .. }
  expect add_steps(edit state, tx, id, steps) fails error.Error { status: 409, .. }
  save_answer(edit state, tx, id, own)
  expect steps_of(state, access.writer_for(tx), id) == steps.steps
  expect save_answer(edit state, tx, id, own) fails error.Error { status: 409, .. }
}

type Operator = ann | bo
type RingName = north | south
type Variant = plain | reordered | retuned
type Action = post(Operator, RingName, Variant) | repeat(u8) | delete(u8) | pause | crash
type Actions = List<Action> where it.size <= 12

data ModelJob { id: Text, operator: Operator, ring: RingName, is_retuned: Bool, is_current: Bool }
data SentPost { key: Text, operator: Operator, ring: RingName, variant: Variant, job: Text }

fn Variant.occupancy(self) -> Occupancy {
  var posted = north_ring()
  if self is :reordered { posted.lightpaths.reverse() }
  if self is :retuned { posted.lightpaths[1].channel = 6 }
  posted
}

fn SentPost.send(self, clients: [TestClient]) -> Reply {
  clients[Int(@operator)].with_header("idempotency-key", @key)
    .post("/rings/{@ring.name}/jobs", json.encode(@variant.occupancy()))
}

test "the server agrees with a plain list about which jobs are reused and current" (
  actions: Actions,
) with scenarios {
  with_server(() => {
    clients = [sign_up("ann"), sign_up("bo")]
    var listed = List<ModelJob>(), sent = List<SentPost>()
    for action in actions {
      match action {
        :post(operator, ring, variant) => {
          new = SentPost { key: "k{sent.size}", operator, ring, variant, job: "" }
          reply = json.decode<PlanReply>(new.send(clients).body)
          id = reply.job.id
          expect reply.job.is_current
          sent.push(SentPost { ..new, job: id })

          is_retuned = variant is :retuned
          for edit job in listed {
            if job.operator == operator and job.ring == ring {
              job.is_current = job.is_retuned == is_retuned
            }

            expect (job.id == id)
              == ((job.operator, job.ring, job.is_retuned) == (operator, ring, is_retuned))
          }

          if not listed.any(job => job.id == id) {
            listed.push(ModelJob { id, operator, ring, is_retuned, is_current: true })
          }
        }
        // This changes nothing, and its reply is true of the job as it is now.
        :repeat(n) => if not sent.is_empty() {
          earlier = sent[n % sent.size]
          wait(1s)
          reply = earlier.send(clients)
          if listed.any(job => job.id == earlier.job) {
            expect reply.status() == 200 and reply.header("x-already-done") != ""
            expect json.decode<PlanReply>(reply.body)
              == plan_now(clients[Int(earlier.operator)], earlier.job)
          } else {
            expect reply.status() == 409 and reply.text_at("error") == "job_deleted"
          }
        }
        :delete(n) => if not listed.is_empty() {
          job = listed.remove(n % listed.size)
          expect clients[Int(job.operator)].delete("/jobs/{job.id}").status() == 204
        }
        :pause => wait(1s)
        :crash => {
          kill()
          start([])
        }
      }

      for job in listed {
        expect plan_now(clients[Int(job.operator)], job.id).job.is_current == job.is_current
      }
    }

    for job in listed {
      variant: Variant = if job.is_retuned { :retuned } else { :plain }
      _ = checked_plan(clients[Int(job.operator)], job.id, variant.occupancy())
    }

    expect stored_rows("jobs").size == listed.size
  })
}

test "of two occupancies that are posted at once, just one ends up current" with scenarios {
  with_server(() => {
    ann = sign_up("ann")
    rings = [Variant.plain.occupancy(), Variant.retuned.occupancy()]
    ids = simulate(only: [], () => tasks.map(rings, posted => queue_job(ann, "north", posted)))
    expect ids.count(id => plan_now(ann, id).job.is_current) == 1
  })
}

test "a repeated request doesn't make an outdated plan current again" with scenarios {
  with_server(() => {
    ann = sign_up("ann")
    with_key = ann.with_header("idempotency-key", "k")
    first = with_key.post("/rings/north/jobs", north_json)
    latest = queue_job(ann, "north", crowded_ring())

    again = json.decode<PlanReply>(with_key.post("/rings/north/jobs", north_json).body)
    expect again.job.id == first.text_at("job.id") and not again.job.is_current
    expect not plan_now(ann, first.text_at("job.id")).job.is_current
    expect plan_now(ann, latest).job.is_current
  })
}

test "an idempotency key can't be used for another occupancy" with scenarios {
  with_server(() => {
    ann = sign_up("ann").with_header("idempotency-key", "k")
    _ = queue_job(ann, "north", crowded_ring())
    refused = ann.post("/rings/north/jobs", north_json)
    expect refused.status() == 409 and refused.text_at("error") == "key_reused"
  })
}

test "a post with an idempotency key stores no copy of the plan" with scenarios {
  with_server(() => {
    ann = sign_up("ann")
    _ = checked_plan(ann, queue_job(ann, "north", crowded_ring()), crowded_ring())
    stored = stored_rows().sum(row => row.value.size)
    reply =
      ann.with_header("idempotency-key", "k").post("/rings/north/jobs", json.encode(crowded_ring()))
    expect stored_rows().sum(row => row.value.size) - stored < reply.body.size / 2
  })
}
