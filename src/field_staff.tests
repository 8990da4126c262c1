import server/scenarios { as_user, set_disk_fault, wait }
import /test/sample_rings { north_json, north_ring }
import ./scenes { checked_plan, crowded_ring, hire, plan_now, queue_job, sign_up, with_server }

test "field staff can watch their operator's jobs, and do nothing else" with scenarios {
  with_server(() => {
    (ann, bo) = (sign_up("ann"), sign_up("bo"))
    (staff, key) = hire(ann, "sam")
    (own, other) = (queue_job(ann, "north", crowded_ring()), queue_job(bo, "north", crowded_ring()))
    _ = checked_plan(staff, own, crowded_ring())
    expect staff.stream("/jobs/{own}/events").next(1s).header("event") == "changed"
    expect staff.get("/jobs").int_at("jobs.size") == 1
    expect staff.get("/jobs/{other}").status() == 404

    expect staff.post("/rings/north/jobs", north_json).status() == 401
    expect staff.delete("/jobs/{own}").status() == 401
    expect staff.get("/staff-keys").status() == 401
    expect bo.delete("/staff-keys/{key}").status() == 404
    expect ann.get("/staff-keys").text_at("keys.0.label") == "sam"
  })
}

test "a revoked key hears no more of a job" with scenarios {
  with_server(() => {
    ann = sign_up("ann")
    (staff, key) = hire(ann, "sam")
    set_disk_fault(:slow(2s))
    id = queue_job(ann, "north", crowded_ring())
    live = staff.stream("/jobs/{id}/events")
    expect ann.delete("/staff-keys/{key}").status() == 204
    _ = live.wait_for_close(1s)
    expect ann.get("/jobs/{id}").text_at("status") != "done"
    expect staff.get("/jobs/{id}").status() == 401
  })
}

test "a key's secret is never listed, and the key outlasts its operator's login" with scenarios {
  with_server(() => {
    (cy, posted) = (sign_up("cy"), north_ring())
    id = queue_job(cy, "north", posted)
    plan = checked_plan(cy, id, posted)
    secret = cy.post("/staff-keys", `{"label":"sam","password":"cy password"}`).text_at("key")
    listed = cy.get("/staff-keys")
    expect listed.int_at("keys.size") == 1 and not listed.contains(secret)

    expect cy.post("/logout", "").status() == 204
    expect cy.get("/jobs/{id}/plan").status() == 401
    staff = as_user("sam").with_header("authorization", "Bearer {secret}")
    expect plan_now(staff, id) == plan and plan.steps.size == 2
  })
}

test "a key needs the operator's password, and ends with their account" with scenarios {
  with_server(() => {
    ann = sign_up("ann")
    expect ann.post("/staff-keys", `{"label":"sam","password":"not her password"}`).status() == 403
    (staff, _) = hire(ann, "sam")
    expect ann.delete("/me").status() == 204
    wait(10s)
    expect staff.get("/jobs").status() == 401
  })
}

test "a key reads nothing once the account is deleted, though its rows take a while to go"
    with scenarios {
  with_server(() => {
    ann = sign_up("ann")
    (staff, _) = hire(ann, "sam")
    id = queue_job(ann, "north", crowded_ring())
    set_disk_fault(:slow(2s))
    expect ann.delete("/me").status() == 204
    for path in ["", "/{id}", "/{id}/plan", "/{id}/occupancy", "/{id}/result", "/{id}/events"] {
      expect staff.get("/jobs{path}").status() == 401
    }
  })
}
