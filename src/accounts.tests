import server/scenarios { anonymous, start, stored_rows, wait }
import /test/sample_rings { north_json, north_ring }
import ./scenes { checked_plan, expect_no_start, hire, queue_job, sign_up, with_server }

const cy = "name=cy&password=cy+password"

test "while sign-up is closed, nobody joins, and operators and their staff go on as before"
    with scenarios {
  with_server(() => {
    (staff, _) = hire(sign_up("ann"), "sam")
    start(["SIGN_UP=closed"])

    // Nor does the refusal say which names are taken.
    saved = stored_rows()
    for body in [cy, "name=ann&password=ann+password", ""] {
      refused = anonymous().post("/join", body, :form)
      expect refused.status() == 403 and refused.text_at("error") == "sign_up_closed"
    }

    expect stored_rows() == saved
    expect anonymous().post("/login", cy, :form).status() == 401

    (ann, posted) = (scenes.log_in("ann"), north_ring())
    id = queue_job(ann, "north", posted)
    for reader in [staff, hire(ann, "tia").0] {
      expect checked_plan(reader, id, posted).steps.size == 2
    }

    start(["SIGN_UP=open"])
    expect sign_up("cy").get("/jobs").status() == 200
  })
}

test "whoever takes a deleted account's name gets none of its jobs or field staff" with scenarios {
  with_server(() => {
    (first, posted) = (sign_up("cy"), north_ring())
    id = checked_plan(first, queue_job(first, "north", posted), posted).job.id
    (staff, _) = hire(first, "sam")
    expect first.post("/logout", "").status() == 204
    expect scenes.log_in("cy").delete("/me").status() == 204
    wait(10s)

    second = sign_up("cy")
    expect second.get("/jobs").int_at("jobs.size") == 0
    expect second.get("/jobs/{id}").status() == 404
    expect second.post("/rings/north/jobs", north_json).status() == 202
    expect staff.get("/jobs").status() == 401
  })
}

test "the server doesn't start unless sign-up is open or closed" with scenarios {
  expect_no_start("SIGN_UP", each("no", "false", "CLOSED"))
}
