// Runs the built server with little memory, which a simulation can't limit. Ann is refused at her
// quota, long before Bob would be short of room.
import exec
import /src/occupancy { max_lightpaths }
import ./built_server { expect_north_planned, join, post, reply_to_post, start }
import ./sample_rings { packed_ring }

fn main() {
  server = start([exec.EnvVar { name: "STET_MEMORY", value: "256M" }])
  (ann, bob, filler) = (join("ann"), join("bob"), packed_ring(max_lightpaths, id_size: 64))
  for i in 0..73 { _ = post(ann, "r{i}", filler) }
  for i in 73..80 {
    reply = reply_to_post(ann, "r{i}", filler)
    if reply.status != 409 { panic("a post past the quota got {reply.status}") }
    for wanted in [`"error":"over_quota"`, "299008", "300000"] {
      if not reply.full_body().contains(wanted) { panic("the refusal lacks {wanted}") }
    }
  }

  expect_north_planned(bob)
  _ = exec.stop(server, :kill, 0s)
}
