import json
import sim
import server/scenarios { becomes_true, kill, set_disk_fault, start, stored_rows, wait }
import /test/sample_rings {
  a_blocking_x, north_json, north_ring, south_ring, under_stuck_pairs, want,
}
import ./main as server
import ./model
import ./random_rings { fragmented }
import ./replies
import ./scenes {
  checked_answer, checked_plan, crowded_ring, crowded_room, plan_now, queue_job, sign_up,
  with_server,
}

test "a small ring gets its plan" with scenarios {
  with_server(() => {
    ann = sign_up("ann")
    id = ann.post("/rings/north/jobs", north_json).text_at("job.id")
    wait(1s)
    plan = ann.get("/jobs/{id}/plan")
    expect plan.text_at("job.status") == "done" and plan.int_at("job.channels_after") == 2
    expect plan.int_at("steps.size") == 2
    expect plan.json_at("steps.0") == `{"step":1,"lightpath":"b","light":2,"release":5}`
    expect plan.json_at("steps.1") == `{"step":2,"lightpath":"c","light":1,"release":8}`
  })
}

test "operators who post many rings at once each get the right plans" with scenarios {
  with_server(() => {
    operators = [sign_up("ann"), sign_up("bo")]
    rings = List.filled_by(12, seed => fragmented(seed, 6, 8, tries: 20, longest: 4))
    ids = simulate(
      only: [],
      () => tasks.map_index(12, i => queue_job(operators[i % 2], "r{i}", rings[i])),
    )
    for i, id in ids { _ = checked_plan(operators[i % 2], id, rings[i]) }
  })
}

test "two jobs that start together both finish, in any order of the server's tasks" with scenarios {
  with_server(() => {
    operators = [sign_up("ann"), sign_up("bo")]
    posted = north_ring()
    ids = simulate(only: [], () => {
      queued = tasks.map(operators, operator => queue_job(operator, "north", posted))
      wait(100ms)
      queued
    })

    for i, id in ids { _ = checked_plan(operators[i], id, posted) }
  })
}

test "whatever fails, an accepted job finishes, and keeps the steps that were shown"
    with scenarios {
  set_time_limit(120s)
  with_server(() => {
    ann = sign_up("ann")
    body = json.encode(crowded_ring())
    send = ann.with_header("idempotency-key", "k")
    (first, shown) = simulate(() => {
      reply = send.post("/rings/north/jobs", body)
      if reply.end is not :status(202) { return (reply, reply) }
      seen = ann.get("/jobs/{reply.text_at("job.id")}/plan")
      wait(1s)
      (reply, seen)
    })

    // A client that got no reply can't tell if its job was saved, so it tries again.
    id = (if first.end is :status(202) {
      first
    } else {
      send.post("/rings/north/jobs", body)
    }).text_at("job.id")

    plan = checked_plan(ann, id, crowded_ring())
    expect stored_rows("jobs").size == 1 and stored_rows("rounds").size == 3
    if shown.end is :status(200) {
      for step in json.decode<replies.PlanReply>(shown.body).steps {
        expect plan.steps[step.step - 1] == step
      }
    }
  })
}

test "a job whose task crashes once, as it saves, is tried again" with scenarios {
  with_server(() => {
    ann = sign_up("ann")
    id = simulate(replay: "task_panic(Disk.sync_yielding, 2)", () => {
      queued = queue_job(ann, "north", crowded_ring())
      wait(1s)
      queued
    })

    _ = checked_plan(ann, id, crowded_ring())
  })
}

// What can cut a turn short.
table Setback           | is_own_fault: Bool {
  crash                 | true
  too_much_memory       | true
  memory_held_by_others | false
  canceled              | false
  unavailable           | false
}

fn stopped(reason: tasks.StopReason, out_of_shared_memory: Bool = false) -> Progress {
  :stopped(tasks.StopReport {
    reason,
    out_of_shared_memory,
    had_side_effect: false,
    code: none,
    in_change: false,
    progress: 0,
  })
}

type Planted { setbacks: List<Setback> }
locked port Setbacks = Planted { next }

fn Planted.next(edit self) -> Setback? { @setbacks.pop() }

// The server, with a search that takes a second for each turn, and may be set back in any but a
// repack's first. It has to be named `main`, or a scene couldn't restart its background work.
fn main() {
  server.serve(task => {
    _ = tasks.sleep(1s)
    is_first_turn = task is :repack(so_far) and so_far.plan.steps.is_empty()
    if not is_first_turn and Setbacks.next() is some(setback) {
      match setback {
        :crash => panic("a planted crash")
        :too_much_memory => return stopped(:memory)
        :memory_held_by_others => return stopped(:memory, out_of_shared_memory: true)
        :canceled => return stopped(:canceled)
        :unavailable => fail interrupted()
      }
    }

    take_turn(task)
  })
}

fn with_slow_search(setbacks: [Setback], scenario: fn()) {
  sim.allow_panics(setbacks.count(setback => setback is :crash))
  with Setbacks = Planted { setbacks: setbacks.reversed() } { scenarios.run(main, scenario) }
}

type FewSetbacks = List<Setback> where it.size <= 8

test "a job fails just when three of its setbacks are its search's own fault" (
  setbacks: FewSetbacks,
) with scenarios {
  with_slow_search(setbacks, () => {
    ann = sign_up("ann")
    id = queue_job(ann, "north", crowded_ring())
    wait(1m)
    has_failed = setbacks.count(setback => setback.is_own_fault) >= 3
    expect plan_now(ann, id).job.status == if has_failed { :failed } else { :done }
  })
}

test "a job whose search crashes twice still gets its plan" with scenarios {
  with_slow_search([:crash, :crash], () => {
    ann = sign_up("ann")
    _ = checked_plan(ann, queue_job(ann, "north", crowded_ring()), crowded_ring())
  })
}

test "a job whose search crashes three times fails for good, and keeps its safe steps"
    with scenarios {
  with_slow_search([:crash, :crash, :crash], () => {
    ann = sign_up("ann")
    id = queue_job(ann, "north", crowded_ring())
    expect becomes_true(1m, () => plan_now(ann, id).job.status.is_over)
    failed = plan_now(ann, id)
    expect failed.job.status is :failed and failed.steps.size == failed.job.step_count > 0
    steps = failed.steps.map(step => (step.lightpath, step.light, step.release))
    expect model.carry_out(crowded_ring(), steps, is_complete: false) == failed.job.channels_after
    expect ann.get("/jobs/{id}/result").text_at("error") == "not_done"

    kill()
    start([])
    wait(1m)
    expect plan_now(ann, id) == failed

    // The same ring then gets a new job, which takes the failed one's place.
    again = checked_plan(ann, queue_job(ann, "north", crowded_ring()), crowded_ring())
    expect again.job.id != id and again.steps[..steps.size] == failed.steps
    expect again.job.is_current and not plan_now(ann, id).job.is_current
  })
}

test "a restart gives a job that has crashed twice three more tries" with scenarios {
  with_slow_search([:crash, :crash, :crash, :crash], () => {
    ann = sign_up("ann")
    id = queue_job(ann, "north", crowded_ring())
    expect becomes_true(1m, () => sim.panic_count() == 2)
    kill()
    start([])
    _ = checked_plan(ann, id, crowded_ring())
    expect sim.panic_count() == 4
  })
}

test "a job that's stopped between turns goes on from its last step" with scenarios {
  with_server(() => {
    (ann, bo) = (sign_up("ann"), sign_up("bo"))
    undisturbed = checked_plan(bo, queue_job(bo, "north", crowded_ring()), crowded_ring())

    set_disk_fault(:slow(2s))
    id = queue_job(ann, "north", crowded_ring())
    expect becomes_true(1m, () => plan_now(ann, id).steps.size > 0)
    partial = plan_now(ann, id)
    expect partial.job.status is :searching and partial.steps.size < undisturbed.steps.size

    match each("kill", "shutdown", "full disk") {
      "kill" => kill()
      "shutdown" => scenarios.send_sigterm()
      else => {
        set_disk_fault(:full)
        wait(1m)
        expect plan_now(ann, id).job.status is :searching
        set_disk_fault(:ok)
        expect checked_plan(ann, id, crowded_ring()).steps == undisturbed.steps
        return
      }
    }

    set_disk_fault(:ok)
    start([])
    expect checked_plan(ann, id, crowded_ring()).steps == undisturbed.steps
  })
}

test "a job whose turns are spent on stuck lightpaths still gets its plan, even after a kill"
    with scenarios {
  with_slow_search([], () => {
    ann = sign_up("ann")
    posted = Occupancy { ..under_stuck_pairs(a_blocking_x(), count: 20), channels: 24 }
    id = queue_job(ann, "north", posted)
    wait(2500ms)
    expect plan_now(ann, id).job.status is :searching and plan_now(ann, id).steps.is_empty()
    if each(false, true) {
      kill()
      start([])
    }

    expect checked_plan(ann, id, posted).steps.map(step => step.lightpath[..]) == ["a", "x"]
    expect stored_rows("rounds").size == 1
  })
}

test "one operator's backlog doesn't hold up another's job" with scenarios {
  with_server(() => {
    (ann, bo) = (sign_up("ann"), sign_up("bo"))
    set_disk_fault(:slow(1s))
    backlog = tasks.map_index(16, i => queue_job(ann, "r{i}", crowded_ring()))
    _ = checked_plan(bo, queue_job(bo, "north", crowded_ring()), crowded_ring())
    expect backlog.count(id => plan_now(ann, id).job.status is :queued) >= 4
  })
}

test "the workers are shared by operator, and not by job" with scenarios {
  with_slow_search([], () => {
    (busy, di) = (["ann", "bo", "cy"].map(name => sign_up(name)), sign_up("di"))
    backlog = tasks.map_index(24, i => queue_job(busy[i % 3], "r{i}", crowded_ring()))
    wait(500ms)

    // Di's job takes four turns, each of which waits at most a second for the next free worker. If
    // it took turns with the twelve running jobs, it would need over twelve seconds.
    id = queue_job(di, "north", crowded_ring())
    wait(8s)
    expect plan_now(di, id).job.status is :done

    // Nor are the others starved.
    for i, other in backlog { _ = checked_plan(busy[i % 3], other, crowded_ring()) }
  })
}

test "a room job that takes several turns shows nothing until it's done, and outlasts a kill"
    with scenarios {
  with_slow_search([], () => {
    (ann, bo) = (sign_up("ann"), sign_up("bo"))
    undisturbed = checked_answer(bo, queue_job(bo, "north", crowded_room()), crowded_room())

    id = queue_job(ann, "north", crowded_room())
    wait(2500ms)  // Each of its turns is a call of its own, which takes a second.
    partial = plan_now(ann, id)
    expect partial.job.status is :searching and partial.steps.is_empty()
    expect ann.get("/jobs/{id}/plan").json_at("wanted") == "[]"
    expect ann.get("/jobs/{id}/result").status() == 409

    kill()
    start([])
    plan = checked_answer(ann, id, crowded_room())
    expect plan.steps == undisturbed.steps and plan.wanted == undisturbed.wanted
  })
}

test "a room job that fails has no steps, no entries and no result" with scenarios {
  with_slow_search([:crash, :crash, :crash], () => {
    ann = sign_up("ann")
    id = queue_job(ann, "north", crowded_room())
    expect becomes_true(1m, () => plan_now(ann, id).job.status is :failed)
    plan = ann.get("/jobs/{id}/plan")
    expect plan.json_at("steps") == "[]" and plan.json_at("wanted") == "[]"
    expect ann.get("/jobs/{id}/result").text_at("error") == "not_done"
    _ = checked_answer(ann, queue_job(ann, "north", crowded_room()), crowded_room())
  })
}

test "whatever fails, an accepted room job finishes, and keeps the entries that were shown"
    with scenarios {
  set_time_limit(120s)
  with_server(() => {
    (ann, posted) = (sign_up("ann"), south_ring([want("x", 1, 3), want("y", 2, 3)]))
    shown = simulate(() => {
      reply = ann.post("/rings/north/jobs", json.encode(posted))
      if reply.end is not :status(202) { return reply }
      wait(1s)
      ann.get("/jobs/{reply.text_at("job.id")}/plan")
    })

    plan = checked_answer(ann, queue_job(ann, "north", posted), posted)
    expect stored_rows("jobs").size == 1 and stored_rows("rounds").size == 1
    if shown.end is :status(200) {
      seen = json.decode<replies.PlanReply>(shown.body)
      expect seen == plan or (seen.steps.is_empty() and seen.wanted?.size == 0)
    }
  })
}
