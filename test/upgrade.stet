// Starts the built server on data in the format of saved/0003, whose lightpaths have no `fixed`.
// That has Ann's account, and her finished job for README.md's ring "north".
import exec
import json { Json }
import ./built_server { Job, Plan, finished, log_in, north_steps, post, reply_to_post, start_on }
import ./sample_rings { fixing, north_ring }

const saved_files: [(Str, [u8])] = embed "data_without_fixed_field/"

data JobList is Json { jobs: List<Job> }

fn main() {
  server = start_on(saved_files)
  ann = log_in("ann")
  [earlier] = ann.get_json<JobList>("/jobs").jobs else panic("Ann doesn't have just one job")

  again = reply_to_post(ann, "north", north_ring())
  if again.status != 200 or again.parse_json<Plan>() != Plan { job: earlier, steps: north_steps } {
    panic("the earlier plan wasn't returned")
  }

  plan = finished(ann, post(ann, "north", fixing(north_ring(), ["c"])).job.id)
  if plan.job.id == earlier.id or plan.steps != north_steps[..1] {
    panic("fixing c didn't get a new plan")
  }

  _ = exec.stop(server, :kill, 0s)
}
