// Di's and Ed's jobs leave no memory for the searches of Cy's, which wait until there's more. A
// simulation can't limit memory, so this runs the built server.
import exec
import tasks
import /src/occupancy { max_lightpaths }
import ./built_server { Job, finished, join, post, start }
import ./largest_ring { expect_tightly_packed, largest_ring }
import ./sample_rings { packed_ring }

fn main() {
  var server = start()
  (cy, filler) = (join("cy"), packed_ring(max_lightpaths, id_size: 64))
  for name in ["di", "ed"] {
    api = join(name)
    for id in List.filled_by(40, i => post(api, "r{i}", filler).job.id) { _ = finished(api, id) }
  }

  rings = List.filled_by(2, largest_ring)
  ids = List.filled_by(rings.size, i => post(cy, "r{i}", rings[i]).job.id)
  _ = exec.stop(server, :kill, 0s)

  // Those rows take about 41 MB, and large tasks are stopped from three quarters of the limit.
  server = start([exec.EnvVar { name: "STET_MEMORY", value: "56M" }])
  _ = tasks.sleep(17s)  // That's time for three tries, and to give up.
  for id in ids {
    status = cy.get_json<Job>("/jobs/{id}").status
    if status == "done" or status == "failed" { panic("a job that has no memory is {status}") }
  }

  _ = exec.stop(server, :kill, 0s)
  server = start()
  for i, id in ids { expect_tightly_packed(rings[i], finished(cy, id)) }
  _ = exec.stop(server, :kill, 0s)
}
