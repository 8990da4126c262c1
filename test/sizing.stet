// Sizes a server as README.md advises for one operator who takes all that they can, and checks that
// another still has room. The quota and the memory are both a tenth of the real ones.
import exec
import system
import ./built_server { expect_north_planned, finished, join, post, start }
import ./hard_rings { heavily_fixed_ring }
import ./readme

const scale = 10
const quota = 300_000 / scale

fn main() {
  small_quota = exec.EnvVar { name: "LIGHTPATH_QUOTA", value: system.any_setting("{quota}") }
  var server = start([small_quota])
  (ann, worst) = (join("ann"), heavily_fixed_ring())
  if worst.lightpaths.size != 1236 { panic("that isn't README.md's ring of 1,236 lightpaths") }
  ids = List.filled_by(quota / worst.lightpaths.size, i => post(ann, "r{i}", worst).job.id)
  for id in ids { _ = finished(ann, id) }
  _ = exec.stop(server, :kill, 0s)

  megabytes = 2 * readme.figure_after("sets out to can take about ") / scale
  memory = exec.EnvVar { name: "STET_MEMORY", value: system.any_setting("{megabytes}M") }
  server = start([small_quota, memory])
  expect_north_planned(join("bob"))
  _ = exec.stop(server, :kill, 0s)
}
