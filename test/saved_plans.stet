// A plan that's saved never changes, even if the search would now find a better one. This starts
// the built server on Ann's account and two finished jobs. They were planned with no greedy search
// for room, and by a repack that set no stuck lightpaths aside.
import exec
import web
import /src/occupancy { Occupancy }
import ./built_server { Plan, Step, delete, finished, log_in, post, reply_to_post, start_on }
import ./hard_rings { aged_ring }
import ./sample_rings { a_blocking_x, under_stuck_pairs }

const saved_files: [(Str, [u8])] = embed "plans_without_greedy_search/"

fn main() {
  server = start_on(saved_files)
  ann = log_in("ann")

  room = plan_again(ann, "aged", aged_ring(28), saved_steps: 212)
  if not (1 <= room.steps.size <= 12) { panic("x didn't get a short plan") }

  a_up = Step { lightpath: "a", light: 2, release: 1 }
  x_down = Step { lightpath: "x", light: 1, release: 3 }
  repack = plan_again(ann, "stuck", under_stuck_pairs(a_blocking_x(), count: 7), saved_steps: 0)
  if repack.steps != [a_up, x_down] { panic("x didn't come down") }
  _ = exec.stop(server, :kill, 0s)
}

// Checks that the ring gets its saved plan back. Then deletes that job, and returns the new plan.
fn plan_again(api: web.Client, ring: Str, posted: Occupancy, saved_steps: Size) -> Plan {
  reply = reply_to_post(api, ring, posted)
  saved = reply.parse_json<Plan>()
  if reply.status != 200 or saved.steps.size != saved_steps {
    panic("the saved plan wasn't returned")
  }

  delete(api, saved.job.id)
  finished(api, post(api, ring, posted).job.id)
}
