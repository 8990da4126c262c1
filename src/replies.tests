// What a room job's operator is told, from the post to the result.
import server/scenarios { TestClient }
import ./model { path, ring_s, want }
import ./scenes {
  checked_answer, checked_plan, hire, queue_job, result_of, sign_up, small_ring, with_server,
}

// Posts a ring as "north", and returns the job's id once its plan has just these steps and entries.
fn expect_answer(client: TestClient, posted: Occupancy, steps: [Str], entries: [Str]) -> Text {
  id = queue_job(client, "north", posted)
  _ = checked_answer(client, id, posted)
  plan = client.get("/jobs/{id}/plan")
  expect plan.json_at("steps") == "[{steps.join(",")}]"
  expect plan.json_at("wanted") == "[{entries.join(",")}]"
  id
}

fn channels_in_result(client: TestClient, id: Str) -> Text {
  result_of(client, id).lightpaths.map(lit => "{lit.id} on {lit.channel}").join(", ")
}

const b_down = `{"step":1,"lightpath":"b","light":1,"release":2}`
const x_after_b = `{"id":"x","outcome":"placed","channel":2,"after_step":1}`

test "one retune makes room, and the result is for whoever may read the plan" with scenarios {
  with_server(() => {
    (ann, posted) = (sign_up("ann"), ring_s([want("x", 1, 3)]))
    id = expect_answer(ann, posted, [b_down], [x_after_b])
    job = ann.get("/jobs/{id}")
    expect job.text_at("kind") == "room" and ann.get("/jobs").text_at("jobs.0.kind") == "room"
    expect job.int_at("channels_before") == 2 and job.int_at("channels_after") == 2
    expect json.decode<Occupancy>(ann.get("/jobs/{id}/occupancy").body) == posted

    rest = ann.get("/jobs/{id}/plan?after=1")
    expect rest.json_at("steps") == "[]" and rest.json_at("wanted.0") == x_after_b

    (staff, _) = hire(ann, "sam")
    expect channels_in_result(staff, id) == "a on 1, b on 1, c on 2, x on 2"
    expect not ann.get("/jobs/{id}/result").body.contains("wanted")
    expect sign_up("bob").get("/jobs/{id}/result").status() == 404
  })
}

test "a free channel costs no retunes, and a ring that wants nothing is still repacked"
    with scenarios {
  with_server(() => {
    (ann, small) = (sign_up("ann"), json.decode<Occupancy>(small_ring))
    room = expect_answer(
      ann,
      Occupancy { ..small, wanted: [want("x", 1, 4)] },
      [],
      [`{"id":"x","outcome":"placed","channel":2,"after_step":0}`],
    )
    expect ann.get("/jobs/{room}").int_at("channels_after") == 3

    id = queue_job(ann, "north", small)
    repack = checked_plan(ann, id, small)
    expect repack.steps.size == 2 and repack.job.kind is :repack
    expect not ann.get("/jobs/{id}/plan").body.contains("wanted")
    expect channels_in_result(ann, id) == "a on 1, b on 2, c on 1"
  })
}

test "wanted lightpaths are answered in the order asked, and another order is another job"
    with scenarios {
  with_server(() => {
    ann = sign_up("ann")
    (x, y, z) = (want("x", 1, 3), want("y", 2, 3), want("z", 3, 4))
    first = expect_answer(
      ann,
      ring_s([x, y, z]),
      [b_down],
      [
        x_after_b,
        `{"id":"y","outcome":"link_full","link":2}`,
        `{"id":"z","outcome":"placed","channel":1,"after_step":1}`,
      ],
    )

    second = expect_answer(
      ann,
      ring_s([y, x, z]),
      [],
      [
        `{"id":"y","outcome":"placed","channel":1,"after_step":0}`,
        `{"id":"x","outcome":"link_full","link":2}`,
        `{"id":"z","outcome":"placed","channel":1,"after_step":0}`,
      ],
    )

    expect second != first
  })
}

test "a chain of two retunes makes room" with scenarios {
  with_server(() => {
    lightpaths = [
      path("p", 1, 3, 1),
      path("q", 3, 1, 3),
      path("r", 4, 1, 1),
      path("s", 2, 4, 2),
      path("t", 1, 2, 3),
    ]
    _ = expect_answer(
      sign_up("ann"),
      Occupancy { nodes: 4, channels: 3, lightpaths, wanted: [want("x", 2, 1)] },
      [
        `{"step":1,"lightpath":"r","light":2,"release":1}`,
        `{"step":2,"lightpath":"q","light":1,"release":3}`,
      ],
      [`{"id":"x","outcome":"placed","channel":3,"after_step":2}`],
    )
  })
}

test "a job that finds no way is done all the same, with no steps" with scenarios {
  with_server(() => {
    (ann, lightpaths) = (sign_up("ann"), [path("a", 1, 3, 1), path("b", 2, 1, 2)])
    posted = Occupancy { nodes: 3, channels: 2, lightpaths, wanted: [want("x", 3, 2)] }
    id = expect_answer(ann, posted, [], [`{"id":"x","outcome":"not_found"}`])
    expect channels_in_result(ann, id) == "a on 1, b on 2"
  })
}

test "a lightpath that wasn't found room may be, once the result is posted" with scenarios {
  with_server(() => {
    (ann, lightpaths) = (sign_up("ann"), [path("a", 1, 2, 1), path("b", 3, 4, 1)])
    (x, y) = (want("x", 2, 4), want("y", 1, 3))
    id = expect_answer(
      ann,
      Occupancy { nodes: 4, channels: 2, lightpaths, wanted: [x, y] },
      [],
      [
        `{"id":"x","outcome":"placed","channel":2,"after_step":0}`,
        `{"id":"y","outcome":"not_found"}`,
      ],
    )

    _ = expect_answer(
      ann,
      Occupancy { ..result_of(ann, id), wanted: [y] },
      [`{"step":1,"lightpath":"a","light":2,"release":1}`],
      [`{"id":"y","outcome":"placed","channel":1,"after_step":1}`],
    )
  })
}
