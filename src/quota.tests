import json
import tasks
import server/saved_state { Tx }
import server/scenarios { Reply, TestClient, kill, set_disk_fault, start }
import /test/sample_rings { fixing, north_json, packed_ring }
import ./intake
import ./jobs
import ./random_rings { wanting }
import ./scenes {
  checked_plan, expect_no_start, plan_now, queue_job, sign_up, with_server, with_settings,
}

const lowest_quota = "LIGHTPATH_QUOTA=4096"

fn post_ring(client: TestClient, name: Str, size: Size) -> Reply {
  client.post("/rings/{name}/jobs", json.encode(packed_ring(size)))
}

// Whether this refuses a post, and says that the operator holds `held` of their 4,096 lightpaths.
fn is_over_quota(reply: Reply, held: Int) -> Bool {
  reply.status() == 409
    and reply.text_at("error") == "over_quota"
    and reply.text_at("message")
      == "your jobs hold {held} lightpaths, and this ring would exceed your quota of 4096"
}

test "an operator can fill their own quota exactly, and gets back what they delete" with scenarios {
  with_settings([lowest_quota], () => {
    ann = sign_up("ann")
    north = queue_job(ann, "north", packed_ring(4000))
    south = queue_job(ann, "south", packed_ring(96))
    expect is_over_quota(post_ring(ann, "east", 1), held: 4096)
    expect ann.get("/jobs").int_at("jobs.size") == 2
    expect post_ring(sign_up("bob"), "north", 4096).status() == 202

    // With her quota full, only a post that needs a new job is refused for it.
    _ = (checked_plan(ann, north, packed_ring(4000)), checked_plan(ann, south, packed_ring(96)))
    var reordered = packed_ring(4000)
    reordered.lightpaths.reverse()
    again = ann.post("/rings/north/jobs", json.encode(reordered))
    expect again.status() == 200 and again.text_at("job.id") == north
    expect is_over_quota(post_ring(ann, "south", 95), held: 4096)
    expect plan_now(ann, south).job.is_current
    clash = ann.post("/rings/east/jobs", north_json.replace(`"channel":5`, `"channel":1`))
    expect clash.status() == 400 and clash.text_at("error") == "clash"

    expect ann.delete("/jobs/{south}").status() == 204
    expect is_over_quota(post_ring(ann, "south", 97), held: 4000)
    expect post_ring(ann, "south", 95).status() == 202

    kill()
    start([])
    expect is_over_quota(post_ring(ann, "east", 2), held: 4095)
    expect post_ring(ann, "east", 1).status() == 202
  })
}

test "wanted lightpaths count toward the quota" with scenarios {
  with_settings([lowest_quota], () => {
    ann = sign_up("ann")
    too_large = wanting(packed_ring(65), seed: 0, count: 16, longest: 8)
    _ = queue_job(ann, "north", wanting(packed_ring(4000), seed: 0, count: 16, longest: 8))
    expect is_over_quota(post_ring(ann, "south", 81), held: 4016)
    expect is_over_quota(ann.post("/rings/south/jobs", json.encode(too_large)), held: 4016)
    expect post_ring(ann, "south", 80).status() == 202
  })
}

test "fixed lightpaths count toward the quota" with scenarios {
  with_settings([lowest_quota], () => {
    ann = sign_up("ann")
    _ = queue_job(ann, "north", fixing(packed_ring(4000), ["0", "1"]))
    too_large = fixing(packed_ring(97), ["0"])
    expect is_over_quota(ann.post("/rings/south/jobs", json.encode(too_large)), held: 4000)
  })
}

test "posts that are made at the same time can't pass the quota together" with scenarios {
  with_settings([lowest_quota], () => {
    ann = sign_up("ann")
    replies = simulate(only: [], () => tasks.map_index(5, i => post_ring(ann, "r{i}", 1000)))
    expect replies.count(reply => reply.status() is 200 | 202) == 4
    expect replies.count(reply => is_over_quota(reply, held: 4000)) == 1
    expect ann.get("/jobs").int_at("jobs.size") == 4
  })
}

test "an operator who is over a lowered quota loses nothing, but gets no new job" with scenarios {
  with_server(() => {
    (ann, largest) = (sign_up("ann"), packed_ring(4096))
    set_disk_fault(:slow(2s))
    ids = List.filled_by(3, i => queue_job(ann, "r{i}", largest))
    expect plan_now(ann, ids[2]).job.status is not :done
    kill()
    set_disk_fault(:ok)
    start([lowest_quota])

    for id in ids { _ = checked_plan(ann, id, largest) }
    again = post_ring(ann, "r0", 4096)
    expect again.status() == 200 and again.text_at("job.id") == ids[0]
    expect ann.delete("/jobs/{ids[1]}").status() == 204
    for size in [1, 0] {
      expect is_over_quota(post_ring(ann, "new", size), held: 8192)
    }
  })
}

test "a refused post can be repeated once it fits the quota, and an accepted one when it wouldn't"
    with scenarios {
  with_settings([lowest_quota], () => {
    ann = sign_up("ann")
    (large, with_key) =
      (queue_job(ann, "north", packed_ring(4096)), ann.with_header("idempotency-key", "k"))
    expect is_over_quota(post_ring(with_key, "south", 4096), held: 4096)
    expect ann.delete("/jobs/{large}").status() == 204
    id = queue_job(with_key, "south", packed_ring(4096))
    expect queue_job(with_key, "south", packed_ring(4096)) == id
  })
}

test "the server doesn't start with a quota that isn't a whole number of at least 4,096"
    with scenarios {
  expect_no_start("LIGHTPATH_QUOTA", each("4095", "lots", "5000.5", "-5000"))
}

// One name begins with the other, in case a total were kept by prefix.
type Operator = ann | anna
type Few = Int where 0 <= it <= 9
type FewWanted = Int where 0 <= it <= 2

type Action =
  | post(ring: Bool, size: Few, wanted: FewWanted)
  | begin(job: u8)
  | give_up(job: u8)
  | delete(job: u8)
  | leave
  | set_quota(Few)

type Actions = List<(Operator, Action)> where it.size <= 40

data ModelJob { id: Text, ring: Text, size: Size, wanted: Size, has_failed: Bool = false }

// Takes one operator's action, both in the store and in a plain list of their jobs.
fn act(
  edit state: State,
  edit tx: Tx,
  edit listed: List<ModelJob>,
  edit allowed: Quota,
  action: Action,
) {
  match action {
    :post(is_north, size, wanted) => {
      ring = if is_north { "north" } else { "south" }
      posted = intake.check_occupancy(
        if wanted == 0 {
          packed_ring(size)
        } else {
          wanting(packed_ring(size), seed: 0, wanted, longest: 8)
        }
      )
      if listed.first_where(
        job => (job.ring, job.size, job.wanted) == (ring, size, wanted) and not job.has_failed
      ) is some(earlier) {
        expect jobs.post(edit state, edit tx, ring, posted, allowed) == earlier.id
      } else if listed.sum(job => job.size + job.wanted) + size + wanted <= allowed.lightpaths {
        listed.push(ModelJob {
          id: jobs.post(edit state, edit tx, ring, posted, allowed),
          ring,
          size,
          wanted,
        })
      } else {
        expect jobs.post(edit state, edit tx, ring, posted, allowed) fails error.Error {
          status: 409,
          ..,
        }
      }
    }
    :begin(n) | :give_up(n) => if not listed.is_empty() {
      edit job = listed[n % listed.size]
      if job.has_failed { return }
      if action is :begin(_) {
        _ = jobs.begin(edit state, tx, job.id)
      } else {
        jobs.give_up(edit state, tx, job.id)
        job.has_failed = true
      }
    }
    :delete(n) => if not listed.is_empty() {
      jobs.delete(edit state, tx, listed.remove(n % listed.size).id)
    }
    :leave => {
      state.remove_member(edit tx, copy tx.user_id)
      listed.clear()
    }
    :set_quota(lightpaths) => allowed = Quota { lightpaths }
  }
}

test "each operator's total, and what's refused, agree with a plain list of their jobs" (
  actions: Actions,
) {
  var state = State {}, allowed = Quota { lightpaths: 15 }
  var lists = Operator.all.map(_ => List<ModelJob>())
  var txs = Operator.all.map(operator => saved_state.fake_tx(operator.name, Moment.epoch()))
  for (operator, action) in actions {
    before = copy state
    edit tx = txs[Int(operator)]
    act(edit state, edit tx, edit lists[Int(operator)], edit allowed, action)
    with settings.Given = settings.give(allowed) { saved_state.run_rules(before, state, edit tx) }
    expect tx.broken_rule is none
    for other in Operator.all {
      expect held_by(state, other.name) == lists[Int(other)].sum(job => job.size + job.wanted)
    }
  }
}
