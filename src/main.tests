// These tests run the real server on a simulated network, disk and clock.
import json
import server/access_test { Customer }
import server/request_search
import server/scenarios { anonymous, day, kill, start, stored_rows, wait }
import server/two_worlds
import /test/sample_rings { north_json, packed_ring, south_ring, want }
import ./occupancy { Occupancy }
import ./random_rings { wanting }
import ./scenes { checked_plan, hire, log_in, queue_job, sign_up, with_server }

test "a posted ring is saved once for each idempotency key, and survives a crash" with scenarios {
  with_server(() => {
    ann = sign_up("ann").with_header("idempotency-key", "k")
    for _ in 0..2 {
      expect ann.post("/rings/north/jobs", north_json).status() == 202
    }

    expect anonymous().post("/rings/north/jobs", north_json).status() == 401

    kill()
    start([])
    expect stored_rows("occupancies").size == 1
  })
}

test "a job shows the ring that was posted, to its operator alone" with scenarios {
  with_server(() => {
    ann = sign_up("ann")
    id = ann.post("/rings/north/jobs", north_json).text_at("job.id")
    job = ann.get("/jobs/{id}")
    expect job.text_at("ring") == "north" and job.text_at("kind") == "repack"
    expect job.int_at("channels_before") == 3 and job.int_at("peak_load") == 2
    expect ann.get("/jobs/{id}/occupancy").body == north_json.replace("\n", "").replace(" ", "")
    expect sign_up("bo").get("/jobs/{id}").status() == 404
  })
}

test "an occupancy shows `fixed` only where it's true" with scenarios {
  with_server(() => {
    ann = sign_up("ann")
    a_fixed = north_json.replace(`"channel":1`, `"channel":1,"fixed":true`)
    body = a_fixed.replace(`"channel":5`, `"channel":5,"fixed":false`)
    id = ann.post("/rings/north/jobs", body).text_at("job.id")
    expect ann.get("/jobs/{id}/occupancy").body == a_fixed.replace("\n", "").replace(" ", "")
  })
}

test "a ring that couldn't exist is refused, and the reply says where" with scenarios {
  with_server(() => {
    ann = sign_up("ann")
    for (right, wrong, code, field) in [
      (`"channel":5`, `"channel":1`, "clash", "lightpaths[1]"),
      (`"channel":8`, `"channel":9`, "no_such_channel", "lightpaths[2]"),
      (`"to":3`, `"to":5`, "no_such_node", "lightpaths[0]"),
      (`"to":3`, `"to":1`, "same_endpoints", "lightpaths[0]"),
      (`"id":"c"`, `"id":"a"`, "duplicate_id", "lightpaths[2]"),
      (`"nodes":4`, `"nodes":65`, "bad_request", "nodes"),
      (`"channel":8`, `"channel":8,"fixed":"yes"`, "bad_request", "lightpaths[2].fixed"),
      (`"channel":8`, `"channel":8,"fixed":1`, "bad_request", "lightpaths[2].fixed"),
      (`"channel":8`, `"channel":8,"fixed":null`, "bad_request", "lightpaths[2].fixed"),
    ] {
      reply = ann.post("/rings/north/jobs", north_json.replace(right, wrong))
      expect reply.status() == 400
      expect reply.text_at("error") == code and reply.text_at("field") == field
    }

    expect stored_rows("occupancies").is_empty()
  })
}

test "a ring's name has at most 64 bytes, and is one plain part of a path" with scenarios {
  with_server(() => {
    ann = sign_up("ann")
    expect ann.post("/rings/{"n".repeat(64)}/jobs", north_json).status() == 202
    expect ann.post("/rings/{"n".repeat(65)}/jobs", north_json).status() == 404
    for name in ["a%2Fb", "a%0Ab", ".", ".."] {
      expect ann.post("/rings/{name}/jobs", north_json).status() == 400
    }

    expect ann.get("/jobs").int_at("jobs.size") == 1
  })
}

test "a lightpath's id has 1 to 64 bytes, however few characters that is" with scenarios {
  with_server(() => {
    (ann, longest) = (sign_up("ann"), "é".repeat(32))
    posted = json.decode<Occupancy>(north_json.replace(`"b"`, json.quote(longest)))
    steps = checked_plan(ann, queue_job(ann, "north", posted), posted).steps
    expect steps.map(step => (step.lightpath[..], Int(step.light), Int(step.release)))
      == [("c", 1, 8), (longest[..], 2, 5)]

    for id in ["é".repeat(33), ""] {
      reply = ann.post("/rings/north/jobs", north_json.replace(`"b"`, json.quote(id)))
      expect reply.status() == 400 and reply.text_at("error") == "bad_request"
      expect reply.text_at("field") == "lightpaths[1].id"
    }
  })
}

test "a wanted lightpath is checked like a lit one" with scenarios {
  with_server(() => {
    ann = sign_up("ann")
    x = `{"id":"x","from":1,"to":3,"direction":"clockwise"}`
    too_many = List.filled_by(17, i => x.replace("x", "x{i}")).join(",")
    for (wanted, code, field) in [
      ("null", "bad_request", "wanted"),
      ("[]", "bad_request", "wanted"),
      ("[{too_many}]", "bad_request", "wanted"),
      ("[{x.replace("x", "a")}]", "duplicate_id", "wanted[0]"),
      ("[{x},{x}]", "duplicate_id", "wanted[1]"),
      ("[{x.replace("3", "5")}]", "no_such_node", "wanted[0]"),
      ("[{x.replace("1", "5")}]", "no_such_node", "wanted[0]"),
      ("[{x.replace("1", "2").replace("3", "2")}]", "same_endpoints", "wanted[0]"),
      ("[{x.replace(`"to"`, `"channel":1,"to"`)}]", "unknown_name", "wanted[0].channel"),
      ("[{x.replace(`"to"`, `"fixed":true,"to"`)}]", "unknown_name", "wanted[0].fixed"),
      ("[{x.replace(`"to"`, `"fixed":false,"to"`)}]", "unknown_name", "wanted[0].fixed"),
    ] {
      body = json.encode(south_ring(none)).replace(`"nodes"`, "\"wanted\":{wanted},\"nodes\"")
      reply = ann.post("/rings/north/jobs", body)
      expect reply.status() == 400
      expect reply.text_at("error") == code and reply.text_at("field") == field
    }

    crowded = wanting(packed_ring(4095), seed: 0, count: 2, longest: 8)
    reply = ann.post("/rings/north/jobs", json.encode(crowded))
    expect reply.status() == 400 and reply.text_at("error") == "too_many_lightpaths"
    expect stored_rows("occupancies").is_empty()
  })
}

// The next tests find each route by themselves, and copy the requests that this makes.
fn set_up_customer(name: Str) -> Customer {
  (owner, spare) = (sign_up(name), log_in(name))
  expect owner.post("/rings/{name}/jobs", north_json.replace(`"a"`, "\"{name}\"")).status() == 202
  _ = queue_job(owner, "{name}-room", south_ring([want("{name}-new", 1, 3)]))
  ((staff, _), (former, key)) = (hire(owner, "{name}-staff"), hire(owner, "{name}-former"))
  Customer {
    people: [owner, staff],
    refused: [(staff, "POST DELETE /rings/*"), (staff, "DELETE /jobs/*"), (staff, "/staff-keys/*")],
    leavers: [
      (spare, spare.new_request("POST", "/logout", "")),
      (former, owner.new_request("DELETE", "/staff-keys/{key}", "")),
    ],
  }
}

test "each route keeps operators apart" with scenarios {
  set_time_limit(5m)
  access_test.run(with_server, set_up_customer)
}

test "no sequence of requests breaks a rule" (seed: request_search.Seed) with scenarios {
  request_search.run(with_server, seed, set_up_customer)
}

test "nobody else can tell that Ann has posted a ring" with scenarios {
  two_worlds.run(with_server, worlds => {
    (ann, bo) = (set_up_customer("ann").people[0], set_up_customer("bo").people[0])
    _ = worlds.secretly(
      owner: ann,
      outsiders: [bo, anonymous()],
      () => ann.post("/rings/north/jobs", north_json),
    )
  })
}

test "an old session needs the password to delete the account" with scenarios {
  with_server(() => {
    ann = sign_up("ann")
    wait(day)
    expect ann.delete("/me").status() == 403
    expect ann.call("DELETE", "/me", `{"password":"ann password"}`).status() == 204
  })
}

test "the health check needs no token" with scenarios {
  with_server(() => {
    reply = anonymous().get("/healthz")
    expect reply.status() == 200 and reply.body == "ok"
  })
}
