// Runs the built server with little memory, which a simulation can't limit. Ann is refused at her
// quota, long before Bob would be short of room.
import exec
import json
import web
import /src/occupancy { Lightpath, Occupancy }
import ./built_server { Step, finished, join, packed_ring, post, start }

// The example in README.md, and its plan.
const small_ring = Occupancy {
  nodes: 4,
  channels: 8,
  lightpaths: [
    Lightpath { id: "a", from: 1, to: 3, direction: :clockwise, channel: 1 },
    Lightpath { id: "b", from: 4, to: 2, direction: :counterclockwise, channel: 5 },
    Lightpath { id: "c", from: 4, to: 1, direction: :clockwise, channel: 8 },
  ],
}

const two_steps: List<Step> = [
  Step { lightpath: "b", light: 2, release: 5 },
  Step { lightpath: "c", light: 1, release: 8 },
]

fn main() {
  server = start([exec.EnvVar { name: "STET_MEMORY", value: "256M" }])
  (ann, bob, filler) = (join("ann"), join("bob"), packed_ring())
  for i in 0..73 { _ = post(ann, "r{i}", filler) }
  for i in 73..80 {
    call = web.Request { method: "POST", body: :json(json.encode(filler)) }
    :response(reply) = ann.send("/rings/r{i}/jobs", call) else panic("a post got no reply")
    if reply.status != 409 { panic("a post past the quota got {reply.status}") }
    for wanted in [`"error":"over_quota"`, "299008", "300000"] {
      if not reply.full_body().contains(wanted) { panic("the refusal lacks {wanted}") }
    }
  }

  plan = finished(bob, post(bob, "north", small_ring).job.id)
  if plan.steps != two_steps { panic("Bob didn't get his two steps") }
  _ = exec.stop(server, :kill, 0s)
}
