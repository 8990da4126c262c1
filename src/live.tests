import server/scenarios { OpenStream, set_disk_fault }
import ./model
import ./replies { Step }
import ./scenes { checked_plan, crowded_ring, plan_now, queue_job, sign_up, with_server }

// Reads a stream to its end, and returns its steps and the last summary.
fn read_to_end(live: OpenStream) -> (List<Step>, Summary) {
  var steps = List<Step>()
  loop {
    event = live.next(1m)
    match event.header("event") {
      "step" => {
        steps.push(json.decode<Step>(event.body))
        expect event.header("id") == event.text_at("step")
      }
      "progress" => expect event.int_at("step_count") == (steps.last()?.step else 0)
      else => {
        expect event.header("event") == "end"
        _ = live.wait_for_close(1s)
        return (steps, json.decode<Summary>(event.body))
      }
    }
  }
}

test "steps are sent while the search is still going" with scenarios {
  with_server(() => {
    ann = sign_up("ann")
    set_disk_fault(:slow(2s))
    id = queue_job(ann, "north", crowded_ring())
    (early, whole) = (ann.stream("/jobs/{id}/events"), ann.stream("/jobs/{id}/events"))
    expect early.next(1m).text_at("status") == "queued"
    expect early.next(1m).text_at("status") == "searching"
    expect early.next(1m).int_at("step") == 1
    expect plan_now(ann, id).job.status is :searching

    plan = checked_plan(ann, id, crowded_ring())
    expect read_to_end(whole) == (plan.steps, plan.job)
  })
}

test "a client that reconnects gets just the steps that it missed" with scenarios {
  with_server(() => {
    ann = sign_up("ann")
    long = model.fragmented(0, nodes: 16, channels: 96, tries: 400, longest: 8)
    for posted in [crowded_ring(), long] {
      id = queue_job(ann, "north", posted)
      plan = checked_plan(ann, id, posted)
      for seen in 0..=min(plan.steps.size, 40) {
        live = ann.with_header("last-event-id", "{seen}").stream("/jobs/{id}/events")
        expect read_to_end(live).0 == plan.steps[seen..]
      }

      for (last_id, status) in [
        ("end", 204),
        ("-1", 400),
        ("x", 400),
        ("{plan.steps.size + 1}", 400),
      ] {
        expect ann.with_header("last-event-id", last_id).get("/jobs/{id}/events").status() == status
      }
    }
  })
}

test "watchers are told when their job is deleted" with scenarios {
  with_server(() => {
    ann = sign_up("ann")
    set_disk_fault(:slow(2s))
    id = queue_job(ann, "north", crowded_ring())
    live = ann.stream("/jobs/{id}/events")
    expect ann.delete("/jobs/{id}").status() == 204
    expect live.read_for(10s).last()?.header("event") == "gone"
    _ = live.wait_for_close(1s)
    expect ann.get("/jobs/{id}/events").status() == 404
  })
}
