import json
import server/scenarios { set_disk_fault, wait }
import /test/readme
import /test/sample_rings { north_json }
import ./replies { PlanReply, Step }
import ./scenes {
  checked_plan, crowded_ring, crowded_room, hire, log_in, plan_now, queue_job, sign_up, with_server,
}

test "a watcher hears of each round of steps while the search is still going" with scenarios {
  with_server(() => {
    ann = sign_up("ann")
    set_disk_fault(:slow(2s))
    id = queue_job(ann, "north", crowded_ring())
    live = ann.stream("/jobs/{id}/events")
    var steps = List<Step>(), statuses = List<jobs.Status>()
    while statuses.last() != :done {
      expect live.next(1m).header("event") == "changed"
      news = json.decode<PlanReply>(ann.get("/jobs/{id}/plan?after={steps.size}").body)
      steps.append(news.steps)
      statuses.push(news.job.status)
      expect steps.size == news.job.step_count
    }

    expect statuses == [:queued, :searching, :searching, :searching, :searching, :done]
    expect steps == checked_plan(ann, id, crowded_ring()).steps
  })
}

test "a watcher hears when a room job is done" with scenarios {
  with_server(() => {
    ann = sign_up("ann")
    set_disk_fault(:slow(2s))
    id = queue_job(ann, "north", crowded_room())
    live = ann.stream("/jobs/{id}/events")
    for status in [jobs.Status.queued, :searching, :done] {
      expect live.next(1m).header("event") == "changed" and plan_now(ann, id).job.status == status
    }
  })
}

test "a client gets just the steps that it lacks" with scenarios {
  with_server(() => {
    ann = sign_up("ann")
    id = queue_job(ann, "north", crowded_ring())
    steps = checked_plan(ann, id, crowded_ring()).steps
    for seen in 0..=steps.size {
      expect json.decode<PlanReply>(ann.get("/jobs/{id}/plan?after={seen}").body).steps
        == steps[seen..]
    }

    expect ann.get("/jobs/{id}/plan?after={Int.max_value()}").int_at("steps.size") == 0
    for wrong in ["-1", "x"] {
      expect ann.get("/jobs/{id}/plan?after={wrong}").status() == 400
    }
  })
}

test "a watcher hears when a finished plan is outdated, and not about other rings" with scenarios {
  with_server(() => {
    ann = sign_up("ann")
    id = queue_job(ann, "north", crowded_ring())
    _ = checked_plan(ann, id, crowded_ring())
    live = ann.stream("/jobs/{id}/events")
    _ = ann.post("/rings/south/jobs", north_json)
    expect live.read_for(5s).size == 1  // Every stream starts with one.

    _ = ann.post("/rings/north/jobs", north_json)
    expect live.read_for(5s).size == 1 and not plan_now(ann, id).job.is_current
  })
}

test "a stream ends when its job is deleted" with scenarios {
  with_server(() => {
    ann = sign_up("ann")
    id = queue_job(ann, "north", crowded_ring())
    live = ann.stream("/jobs/{id}/events")
    expect ann.delete("/jobs/{id}").status() == 204
    _ = live.wait_for_close(2s)
    expect ann.get("/jobs/{id}/events").status() == 404
  })
}

test "each key and each operator has 100 streams across jobs, and can still read plans"
    with scenarios {
  limit = readme.figure_after("Each key may hold ")
  expect limit == 100
  with_server(() => {
    (ann, bo) = (sign_up("ann"), sign_up("bo"))
    watchers = [(ann, ann), (hire(ann, "sam").0, ann), (hire(ann, "tess").0, ann), (bo, bo)]
    for (watcher, operator) in watchers {
      ids = ["north", "south"].map(ring => queue_job(operator, ring, crowded_ring()))
      paths = ids.map(id => "/jobs/{id}/events")
      streams = List.filled_by(limit, i => watcher.stream(paths[i % 2]))
      expect streams.all(live => live.response.status() == 200)
      expect streams[0].next(1s).header("event") == "changed"
      for path in paths { expect watcher.get(path).status() == 429 }
      _ = checked_plan(watcher, ids[0], crowded_ring())

      streams[0].close()
      wait(1s)
      expect watcher.stream(paths[1]).response.status() == 200
    }

    id = queue_job(ann, "north", crowded_ring())
    expect log_in("ann").get("/jobs/{id}/events").status() == 429
  })
}
