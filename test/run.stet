// Runs the largest rings through the built server, for what a simulation can't show: real sockets,
// files and threads, and the limits on CPU time and memory.
import exec
import random
import tasks
import unix
import /src/occupancy { Lightpath, Occupancy, max_channels, max_lightpaths, max_nodes }
import ./built_server {
  Job, Plan, delete, expect_no_start_if_empty, finished, join, post, reply_to_post, start,
}
import ./replay { Replay, links_of }
import ./sample_rings { empty_ring, packed_ring }

// A crowded ring that's at every limit.
fn largest_ring(seed: Int) -> Occupancy {
  var rng = random.new(seed), lit = List.filled(max_channels + 1, u64(0))
  var lightpaths = List<Lightpath>()
  while lightpaths.size < max_lightpaths {
    from = rng.between(1, max_nodes)
    path = Lightpath {
      id: lightpaths.size.zero_pad(64),
      from,
      to: (from + rng.below(16)) % max_nodes + 1,
      direction: :clockwise,
      channel: rng.between(1, max_channels),
    }

    if lit[path.channel] & links_of(path) == 0 {
      lit[path.channel] |= links_of(path)
      lightpaths.push(path)
    }
  }

  Occupancy { nodes: max_nodes, channels: max_channels, lightpaths }
}

fn carry_out(posted: Occupancy, plan: Plan) {
  var replay = Replay(posted)
  replay.carry_out(plan.steps)
  used = replay.channels_used()
  if used != plan.job.channels_after { panic("the job miscounts its channels") }
  if used > plan.job.peak_load * 103 / 100 { panic("{used} channels is a loose packing") }
}

// Di's and Ed's jobs leave no memory for the searches of Cy's, which wait until there's more.
fn outlast_a_shortage(rings: [Occupancy]) {
  own_store = exec.EnvVar { name: "DATA", value: "crowded" }
  var server = start([own_store])
  (cy, filler) = (join("cy"), packed_ring(max_lightpaths, id_size: 64))
  for name in ["di", "ed"] {
    api = join(name)
    for id in List.filled_by(40, i => post(api, "r{i}", filler).job.id) { _ = finished(api, id) }
  }

  ids = List.filled_by(rings.size, i => post(cy, "r{i}", rings[i]).job.id)
  _ = exec.stop(server, :kill, 0s)

  // Those rows take about 41 MB, and large tasks are stopped from three quarters of the limit.
  server = start([own_store, exec.EnvVar { name: "STET_MEMORY", value: "56M" }])
  _ = tasks.sleep(17s)  // That's time for three tries, and to give up.
  for id in ids {
    status = cy.get_json<Job>("/jobs/{id}").status
    if status == "done" or status == "failed" { panic("a job that has no memory is {status}") }
  }

  _ = exec.stop(server, :kill, 0s)
  server = start([own_store])
  for i, id in ids { carry_out(rings[i], finished(cy, id)) }
  _ = exec.stop(server, :kill, 0s)
}

fn main() {
  expect_no_start_if_empty("LIGHTPATH_QUOTA")
  expect_no_start_if_empty("SIGN_UP")
  var server = start()
  (ann, bo) = (join("ann"), join("bo"))
  rings = List.filled_by(6, largest_ring)
  ids = tasks.map_index(rings.size, i => post(ann, "r{i}", rings[i]).job.id)

  // Ann has every worker, but Bo doesn't wait for her backlog.
  _ = finished(bo, post(bo, "empty", empty_ring).job.id)
  if ids.count(id => ann.get_json<Job>("/jobs/{id}").status != "done") < 2 {
    panic("Bo was kept waiting")
  }

  _ = exec.stop(server, :kill, 0s)
  server = start()
  for i, id in ids {
    plan = finished(ann, id)
    carry_out(rings[i], plan)
    result = ann.get_json<Occupancy>("/jobs/{id}/result")
    if Set.of(result.lightpaths.map(path => path.channel)).size != plan.job.channels_after {
      panic("the result isn't the packed ring")
    }

    if post(ann, "r{i}", rings[i]) != plan { panic("the earlier plan wasn't returned") }

    // This plan is larger than any reply that the library would keep for a repeat.
    for _ in 0..2 {
      reply = reply_to_post(ann, "r{i}", rings[i], headers: [("idempotency-key", id)])
      if reply.status != 200 or reply.parse_json<Plan>() != plan {
        panic("a repeated post got another plan")
      }
    }

    if ann.get_json<Occupancy>("/jobs/{id}/occupancy") != rings[i] { panic("the ring is lost") }
    delete(ann, id)
  }

  // Deleted jobs leave no work behind. A turn of each would take the workers half a minute.
  for _ in 0..150 {
    id = post(ann, "r0", rings[0]).job.id
    _ = tasks.sleep(20ms)
    delete(ann, id)
  }

  began = Clock.monotonic()
  _ = finished(ann, post(ann, "empty", empty_ring).job.id)
  if Clock.monotonic() - began > 10s { panic("deleted jobs kept the workers busy") }

  // A search that's under way doesn't hold up a shutdown. On Windows, :term is a kill.
  _ = post(ann, "r0", rings[0])
  stopped = exec.stop(server, :term, 10s)
  if stopped is not :exited(0) and Process.system() is not :windows {
    panic("the server didn't stop cleanly")
  }

  outlast_a_shortage(rings[..2])
}
