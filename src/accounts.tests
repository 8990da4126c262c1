import json
import server/scenarios { anonymous, start, stored_rows }
import ./occupancy { Occupancy }
import ./scenes { checked_plan, expect_no_start, hire, queue_job, sign_up, small_ring, with_server }

const cy = "name=cy&password=cy+password"

test "while sign-up is closed, nobody joins, and operators and their staff go on as before"
    with scenarios {
  with_server(() => {
    (staff, _) = hire(sign_up("ann"), "sam")
    start(["SIGN_UP=closed"])

    // Nor does the refusal say which names are taken.
    saved = stored_rows()
    for body in [cy, "name=ann&password=ann+password", ""] {
      refused = anonymous().post("/join", body, :form)
      expect refused.status() == 403 and refused.text_at("error") == "sign_up_closed"
    }

    expect stored_rows() == saved
    expect anonymous().post("/login", cy, :form).status() == 401

    (ann, posted) = (scenes.log_in("ann"), json.decode<Occupancy>(small_ring))
    id = queue_job(ann, "north", posted)
    for reader in [staff, hire(ann, "tia").0] {
      expect checked_plan(reader, id, posted).steps.size == 2
    }

    start(["SIGN_UP=open"])
    expect sign_up("cy").get("/jobs").status() == 200
  })
}

test "the server doesn't start unless sign-up is open or closed" with scenarios {
  expect_no_start("SIGN_UP", each("no", "false", "CLOSED"))
}
