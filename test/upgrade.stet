// Starts the built server on data that the last release without `fixed` wrote. That has Ann's
// account, and her finished job for README.md's ring "north".
import exec
import io
import json { Json }
import web
import /src/occupancy { Lightpath, Occupancy }
import ./built_server { Job, Plan, Step, finished, log_in, post, start }

const earlier_data: [(Str, [u8])] = embed "earlier_data/"

data JobList is Json { jobs: List<Job> }

fn north(is_c_fixed: Bool) -> Occupancy {
  lightpaths = [
    Lightpath { id: "a", from: 1, to: 3, direction: :clockwise, channel: 1 },
    Lightpath { id: "b", from: 4, to: 2, direction: :counterclockwise, channel: 5 },
    Lightpath { id: "c", from: 4, to: 1, direction: :clockwise, channel: 8, fixed: is_c_fixed },
  ]
  Occupancy { nodes: 4, channels: 8, lightpaths }
}

fn main() {
  io.make_folders("data")
  for (name, contents) in earlier_data { io.save("data/{name}", contents) }
  server = start()
  ann = log_in("ann")
  [earlier] = ann.get_json<JobList>("/jobs").jobs else panic("Ann doesn't have just one job")

  b_down = Step { lightpath: "b", light: 2, release: 5 }
  c_down = Step { lightpath: "c", light: 1, release: 8 }
  call = web.Request { method: "POST", body: :json(json.encode(north(is_c_fixed: false))) }
  again = ann.request("/rings/north/jobs", call)
  if again.status != 200
      or again.parse_json<Plan>() != Plan { job: earlier, steps: [b_down, c_down] } {
    panic("the earlier plan wasn't returned")
  }

  plan = finished(ann, post(ann, "north", north(is_c_fixed: true)).job.id)
  if plan.job.id == earlier.id or plan.steps != [b_down] { panic("fixing c didn't get a new plan") }
  _ = exec.stop(server, :kill, 0s)
}
