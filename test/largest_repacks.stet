// Repacks the largest rings through the built server, for what a simulation can't show: real
// sockets, files and threads, and the limits on CPU time and memory. Some of these checks are
// timed, so they take turns in one script.
import exec
import tasks
import unix
import web
import /src/occupancy { Occupancy }
import ./built_server { Job, Plan, delete, finished, join, post, reply_to_post, start }
import ./largest_ring { expect_tightly_packed, largest_ring }
import ./sample_rings { empty_ring }

fn main() {
  var server = start()
  (ann, bo, rings) = (join("ann"), join("bo"), List.filled_by(6, largest_ring))
  ids = tasks.map_index(rings.size, i => post(ann, "r{i}", rings[i]).job.id)
  expect_no_wait_for_backlog(bo, busy: ann, backlog: ids)

  _ = exec.stop(server, :kill, 0s)
  server = start()
  for i, id in ids {
    plan = finished(ann, id)
    expect_tightly_packed(rings[i], plan)
    expect_plan_reused(ann, "r{i}", rings[i], plan)
    expect_occupancy_and_result(ann, rings[i], plan.job)
    delete(ann, id)
  }

  expect_deleted_jobs_to_leave_no_work(ann, rings[0])
  expect_clean_stop_during_search(server, ann, rings[0])
}

// The busy operator has every worker, but the other's job doesn't wait for all of theirs.
fn expect_no_wait_for_backlog(other: web.Client, busy: web.Client, backlog: [Text]) {
  _ = finished(other, post(other, "empty", empty_ring).job.id)
  if backlog.count(id => busy.get_json<Job>("/jobs/{id}").status != "done") < 2 {
    panic("a small job was kept waiting")
  }
}

fn expect_plan_reused(api: web.Client, ring: Str, posted: Occupancy, plan: Plan) {
  if post(api, ring, posted) != plan { panic("the earlier plan wasn't returned") }

  // This plan is larger than any reply that the library would keep for a repeat.
  for _ in 0..2 {
    reply = reply_to_post(api, ring, posted, headers: [("idempotency-key", plan.job.id)])
    if reply.status != 200 or reply.parse_json<Plan>() != plan {
      panic("a repeated post got another plan")
    }
  }
}

fn expect_occupancy_and_result(api: web.Client, posted: Occupancy, job: Job) {
  if api.get_json<Occupancy>("/jobs/{job.id}/occupancy") != posted { panic("the ring is lost") }
  result = api.get_json<Occupancy>("/jobs/{job.id}/result")
  if Set.of(result.lightpaths.map(path => path.channel)).size != job.channels_after {
    panic("the result isn't the packed ring")
  }
}

// A turn of each of these jobs would take the workers half a minute.
fn expect_deleted_jobs_to_leave_no_work(api: web.Client, posted: Occupancy) {
  for _ in 0..150 {
    id = post(api, "r0", posted).job.id
    _ = tasks.sleep(20ms)
    delete(api, id)
  }

  began = Clock.monotonic()
  _ = finished(api, post(api, "empty", empty_ring).job.id)
  if Clock.monotonic() - began > 10s { panic("deleted jobs kept the workers busy") }
}

// On Windows, :term is a kill.
fn expect_clean_stop_during_search(server: exec.Child, api: web.Client, posted: Occupancy) {
  _ = post(api, "r0", posted)
  stopped = exec.stop(server, :term, 10s)
  if stopped is not :exited(0) and Process.system() is not :windows {
    panic("the server didn't stop cleanly")
  }
}
