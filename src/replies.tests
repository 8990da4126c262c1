// What a job's operator is told, from the post to the result.
import server/scenarios { TestClient }
import /test/sample_rings {
  a_blocking_x, fixing, needing_a_chain, north_ring, path, south_ring, under_stuck_pairs, want,
}
import ./scenes { checked_answer, checked_plan, hire, queue_job, result_now, sign_up, with_server }

// Posts a ring as "north", and returns the job's id once its plan has just these steps and entries.
fn expect_answer(client: TestClient, posted: Occupancy, steps: [Str], entries: [Str]) -> Text {
  id = queue_job(client, "north", posted)
  _ = checked_answer(client, id, posted)
  plan = client.get("/jobs/{id}/plan")
  expect plan.json_at("steps") == "[{steps.join(",")}]"
  expect plan.json_at("wanted") == "[{entries.join(",")}]"
  id
}

fn channels_in_result(client: TestClient, id: Str) -> Text {
  result_now(client, id).lightpaths
    .map(lit => "{lit.id} {if lit.fixed { "fixed on" } else { "on" }} {lit.channel}")
    .join(", ")
}

const b_down = `{"step":1,"lightpath":"b","light":1,"release":2}`
const x_after_b = `{"id":"x","outcome":"placed","channel":2,"after_step":1}`

test "one retune makes room, and the result is for whoever may read the plan" with scenarios {
  with_server(() => {
    (ann, posted) = (sign_up("ann"), south_ring([want("x", 1, 3)]))
    id = expect_answer(ann, posted, [b_down], [x_after_b])
    job = ann.get("/jobs/{id}")
    expect job.text_at("kind") == "room" and ann.get("/jobs").text_at("jobs.0.kind") == "room"
    expect job.int_at("channels_before") == 2 and job.int_at("channels_after") == 2
    expect json.decode<Occupancy>(ann.get("/jobs/{id}/occupancy").body) == posted

    rest = ann.get("/jobs/{id}/plan?after=1")
    expect rest.json_at("steps") == "[]" and rest.json_at("wanted.0") == x_after_b

    (staff, _) = hire(ann, "sam")
    expect channels_in_result(staff, id) == "a on 1, b on 1, c on 2, x on 2"
    expect not ann.get("/jobs/{id}/result").body.contains("wanted")
    expect sign_up("bob").get("/jobs/{id}/result").status() == 404
  })
}

test "a free channel costs no retunes, and a ring that wants nothing is still repacked"
    with scenarios {
  with_server(() => {
    (ann, small) = (sign_up("ann"), north_ring())
    room = expect_answer(
      ann,
      Occupancy { ..small, wanted: [want("x", 1, 4)] },
      [],
      [`{"id":"x","outcome":"placed","channel":2,"after_step":0}`],
    )
    expect ann.get("/jobs/{room}").int_at("channels_after") == 3

    id = queue_job(ann, "north", small)
    repack = checked_plan(ann, id, small)
    expect repack.steps.size == 2 and repack.job.kind is :repack
    expect not ann.get("/jobs/{id}/plan").body.contains("wanted")
    expect channels_in_result(ann, id) == "a on 1, b on 2, c on 1"
  })
}

test "wanted lightpaths are answered in the order asked, and another order is another job"
    with scenarios {
  with_server(() => {
    ann = sign_up("ann")
    (x, y, z) = (want("x", 1, 3), want("y", 2, 3), want("z", 3, 4))
    first = expect_answer(
      ann,
      south_ring([x, y, z]),
      [b_down],
      [
        x_after_b,
        `{"id":"y","outcome":"link_full","link":2}`,
        `{"id":"z","outcome":"placed","channel":1,"after_step":1}`,
      ],
    )

    second = expect_answer(
      ann,
      south_ring([y, x, z]),
      [],
      [
        `{"id":"y","outcome":"placed","channel":1,"after_step":0}`,
        `{"id":"x","outcome":"link_full","link":2}`,
        `{"id":"z","outcome":"placed","channel":1,"after_step":0}`,
      ],
    )

    expect second != first
  })
}

test "a chain of two retunes makes room" with scenarios {
  with_server(() => {
    _ = expect_answer(
      sign_up("ann"),
      needing_a_chain(),
      [
        `{"step":1,"lightpath":"r","light":2,"release":1}`,
        `{"step":2,"lightpath":"q","light":1,"release":3}`,
      ],
      [`{"id":"x","outcome":"placed","channel":3,"after_step":2}`],
    )
  })
}

test "a job that finds no way is done all the same, with no steps" with scenarios {
  with_server(() => {
    (ann, lightpaths) = (sign_up("ann"), [path("a", 1, 3, 1), path("b", 2, 1, 2)])
    posted = Occupancy { nodes: 3, channels: 2, lightpaths, wanted: [want("x", 3, 2)] }
    id = expect_answer(ann, posted, [], [`{"id":"x","outcome":"not_found"}`])
    expect channels_in_result(ann, id) == "a on 1, b on 2"
  })
}

test "a lightpath that got `not_found` may be placed once the result is posted" with scenarios {
  with_server(() => {
    (ann, lightpaths) = (sign_up("ann"), [path("a", 1, 2, 1), path("b", 3, 4, 1)])
    (x, y) = (want("x", 2, 4), want("y", 1, 3))
    id = expect_answer(
      ann,
      Occupancy { nodes: 4, channels: 2, lightpaths, wanted: [x, y] },
      [],
      [
        `{"id":"x","outcome":"placed","channel":2,"after_step":0}`,
        `{"id":"y","outcome":"not_found"}`,
      ],
    )

    _ = expect_answer(
      ann,
      Occupancy { ..result_now(ann, id), wanted: [y] },
      [`{"step":1,"lightpath":"a","light":2,"release":1}`],
      [`{"id":"y","outcome":"placed","channel":1,"after_step":1}`],
    )
  })
}

fn repacked(client: TestClient, posted: Occupancy) -> PlanReply {
  checked_plan(client, queue_job(client, "north", posted), posted)
}

test "a repack prefers a low channel to a fixed lightpath's, and its result keeps the mark"
    with scenarios {
  with_server(() => {
    ann = sign_up("ann")
    PlanReply { job, steps, .. } = repacked(ann, fixing(north_ring(), ["c"]))
    expect steps == [Step { step: 1, lightpath: "b", light: 2, release: 5 }]
    expect job.channels_before == 3 and job.channels_after == 3
    expect channels_in_result(ann, job.id) == "a on 1, b on 2, c fixed on 8"
    for route in ["occupancy", "result"] {
      shown = ann.get("/jobs/{job.id}/{route}")
      expect shown.json_at("lightpaths.2.fixed") == "true" and shown.body.count("fixed") == 1
    }

    expect repacked(ann, result_now(ann, job.id)).steps.is_empty()
  })
}

test "fixed lightpaths count in a repack's summary" with scenarios {
  with_server(() => {
    ann = sign_up("ann")
    one = repacked(ann, fixing(north_ring(), ["b"]))
    expect one.steps == [Step { step: 1, lightpath: "c", light: 1, release: 8 }]
    expect one.job.channels_before == 3 and one.job.channels_after == 2

    all = repacked(ann, fixing(north_ring(), ["a", "b", "c"]))
    expect all.steps.is_empty() and all.job.peak_load == 2
  })
}

test "a fixed lightpath on a high channel doesn't stop the packing below it" with scenarios {
  with_server(() => {
    lightpaths = [
      path("p", 1, 3, 1),
      path("q", 4, 1, 1),
      path("r", 1, 2, 2),
      path("s", 3, 1, 2),
      path("t", 2, 4, 3),
      path("f", 1, 4, 8),
    ]
    ann = sign_up("ann")
    plan = repacked(ann, fixing(Occupancy { nodes: 4, channels: 8, lightpaths }, ["f"]))
    expect plan.steps.all(step => step.lightpath != "f")
    expect plan.job.channels_before == 4 and plan.job.channels_after == 3
    expect channels_in_result(
      ann, plan.job.id,
    ) is "f fixed on 8, p on 1, q on 2, r on 2, s on 1, t on 2"
      | "f fixed on 8, p on 2, q on 1, r on 1, s on 2, t on 1"
  })
}

test "a room job can't clear a channel where a fixed lightpath is in the way" with scenarios {
  with_server(() => {
    (ann, south) = (sign_up("ann"), south_ring([want("x", 1, 3)]))
    _ = expect_answer(ann, fixing(south, ["a"]), [b_down], [x_after_b])
    _ = expect_answer(ann, fixing(south, ["b"]), [], [`{"id":"x","outcome":"not_found"}`])
  })
}

test "a room job clears a dearer channel if the cheapest has a fixed lightpath" with scenarios {
  with_server(() => {
    ann = sign_up("ann")
    lightpaths = [path("f", 1, 2, 1), path("p", 2, 3, 2), path("q", 3, 4, 2)]
    movable = Occupancy { nodes: 4, channels: 2, lightpaths, wanted: [want("x", 1, 4)] }
    _ = expect_answer(
      ann,
      movable,
      [`{"step":1,"lightpath":"f","light":2,"release":1}`],
      [`{"id":"x","outcome":"placed","channel":1,"after_step":1}`],
    )

    id = expect_answer(
      ann,
      fixing(movable, ["f"]),
      [
        `{"step":1,"lightpath":"p","light":1,"release":2}`,
        `{"step":2,"lightpath":"q","light":1,"release":2}`,
      ],
      [`{"id":"x","outcome":"placed","channel":2,"after_step":2}`],
    )
    expect channels_in_result(ann, id) == "f fixed on 1, p on 1, q on 1, x on 2"
  })
}

test "room is made below stuck lightpaths, and what's placed can fill a link" with scenarios {
  with_server(() => {
    ring = under_stuck_pairs(a_blocking_x(), count: 7)
    _ = expect_answer(
      sign_up("ann"),
      Occupancy { ..ring, wanted: [want("w", 1, 6), want("v", 2, 4)] },
      [`{"step":1,"lightpath":"a","light":2,"release":1}`],
      [
        `{"id":"w","outcome":"placed","channel":1,"after_step":1}`,
        `{"id":"v","outcome":"link_full","link":2}`,
      ],
    )
  })
}
