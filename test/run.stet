// Runs the largest rings through the built server, for what a simulation can't show: real sockets,
// files and threads, and the limits on CPU time and memory. It's given the program's path in
// PROGRAM, a free port in PORT, and its address in URL.
import exec
import json { Json }
import random
import settings
import tasks
import unix
import web
import /src/occupancy { Lightpath, Occupancy, max_channels, max_lightpaths, max_nodes }

data Login is Json { name: Text, password: Text }
data Joined is Json { token: Text }
data Job is Json { id: Text, status: Text, channels_after: Int, peak_load: Int }
data Step is Json { lightpath: Text, light: Int, release: Int }
data Plan is Json { job: Job, steps: List<Step> }

const empty_ring = Occupancy { nodes: 2, channels: 1, lightpaths: [] }

// Starts the server, and waits until it says that it's ready.
fn start(variables: List<exec.EnvVar> = []) -> exec.Child {
  program = settings.program("PROGRAM") else panic("PROGRAM isn't set")
  options = exec.Start {
    output: :pipe,
    error: :inherit,
    settings: variables,
    overrides: exec.any_environment(),
  }

  :started(server) = exec.start(program, options) else panic("the server didn't start")
  if Exec.stream(server, :output)?.next() is none { panic("the server didn't start") }
  server
}

fn join(name: Str) -> web.Client {
  url = settings.url("URL") else panic("URL isn't set")
  var api = web.Client { site: web.site(url) }
  login = Login { name, password: "a long password" }
  api.auth =
    web.bearer_from_secret(copy api.post_json<Joined>("/join", json.encode(login)).token, url)
  api
}

// A bit for each link of a clockwise lightpath on the largest ring.
fn links_of(path: Lightpath) -> u64 {
  length = (path.to - path.from).floor_mod(max_nodes)
  ((u64(1) << length) - 1).rotate_left(path.from - 1)
}

// A crowded ring that's at every limit.
fn largest_ring(seed: Int) -> Occupancy {
  var rng = random.new(seed), lit = List.filled(max_channels + 1, u64(0))
  var lightpaths = List<Lightpath>()
  while lightpaths.size < max_lightpaths {
    from = rng.between(1, max_nodes)
    path = Lightpath {
      id: lightpaths.size.zero_pad(64),
      from,
      to: (from + rng.below(16)) % max_nodes + 1,
      direction: :clockwise,
      channel: rng.between(1, max_channels),
    }

    if lit[path.channel] & links_of(path) == 0 {
      lit[path.channel] |= links_of(path)
      lightpaths.push(path)
    }
  }

  Occupancy { nodes: max_nodes, channels: max_channels, lightpaths }
}

fn post(api: web.Client, ring: Str, posted: Occupancy) -> Plan {
  api.post_json<Plan>("/rings/{ring}/jobs", json.encode(posted))
}

// Waits for the job to be done, and returns its plan.
fn finished(api: web.Client, id: Str) -> Plan {
  for _ in 0..3000 {
    status = api.get_json<Job>("/jobs/{id}").status
    if status == "done" { return api.get_json<Plan>("/jobs/{id}/plan") }
    if status == "failed" { panic("the job failed") }
    _ = tasks.sleep(100ms)
  }

  panic("the job took over five minutes")
}

fn carry_out(posted: Occupancy, plan: Plan) {
  var lit = List.filled(max_channels + 1, u64(0))
  var paths = Map.of(posted.lightpaths, path => (path.id, path))
  for path in posted.lightpaths { lit[path.channel] |= links_of(path) }
  for step in plan.steps {
    edit path = paths.get(step.lightpath) else panic("no such lightpath")
    if path.channel != step.release or lit[step.light] & links_of(path) != 0 {
      panic("a step isn't hitless")
    }

    lit[step.light] |= links_of(path)
    lit[step.release] &= ~links_of(path)
    path.channel = step.light
  }

  used = lit.count(links => links != 0)
  if used != plan.job.channels_after { panic("the job miscounts its channels") }
  if used > plan.job.peak_load * 103 / 100 { panic("{used} channels is a loose packing") }
}

// A ring with as many lightpaths as any, which needs no retunes.
fn packed_ring() -> Occupancy {
  lightpaths = List.filled_by(max_lightpaths, i => Lightpath {
    id: i.zero_pad(64),
    from: i % max_nodes + 1,
    to: (i + 1) % max_nodes + 1,
    direction: :clockwise,
    channel: i / max_nodes + 1,
  })

  Occupancy { nodes: max_nodes, channels: max_channels, lightpaths }
}

// Di's jobs leave no memory for the searches of Cy's, which wait until there's more.
fn outlast_a_shortage(rings: [Occupancy]) {
  own_store = exec.EnvVar { name: "DATA", value: "crowded" }
  var server = start([own_store])
  (cy, di, filler) = (join("cy"), join("di"), packed_ring())
  for id in List.filled_by(80, i => post(di, "r{i}", filler).job.id) { _ = finished(di, id) }
  ids = List.filled_by(rings.size, i => post(cy, "r{i}", rings[i]).job.id)
  _ = exec.stop(server, :kill, 0s)

  // Those rows take about 41 MB, and large tasks are stopped from three quarters of the limit.
  server = start([own_store, exec.EnvVar { name: "STET_MEMORY", value: "56M" }])
  _ = tasks.sleep(17s)  // That's time for three tries, and to give up.
  for id in ids {
    status = cy.get_json<Job>("/jobs/{id}").status
    if status == "done" or status == "failed" { panic("a job that has no memory is {status}") }
  }

  _ = exec.stop(server, :kill, 0s)
  server = start([own_store])
  for i, id in ids { carry_out(rings[i], finished(cy, id)) }
  _ = exec.stop(server, :kill, 0s)
}

fn main() {
  var server = start()
  (ann, bo) = (join("ann"), join("bo"))
  rings = List.filled_by(6, largest_ring)
  ids = tasks.map_index(rings.size, i => post(ann, "r{i}", rings[i]).job.id)

  // Ann has every worker, but Bo doesn't wait for her backlog.
  _ = finished(bo, post(bo, "empty", empty_ring).job.id)
  if ids.count(id => ann.get_json<Job>("/jobs/{id}").status != "done") < 2 {
    panic("Bo was kept waiting")
  }

  _ = exec.stop(server, :kill, 0s)
  server = start()
  for i, id in ids {
    plan = finished(ann, id)
    carry_out(rings[i], plan)
    if post(ann, "r{i}", rings[i]) != plan { panic("the earlier plan wasn't returned") }

    // This plan is larger than any reply that the library would keep for a repeat.
    body = json.encode(rings[i])
    call = web.Request { method: "POST", headers: [("idempotency-key", id)], body: :json(body) }
    for _ in 0..2 {
      if ann.request("/rings/r{i}/jobs", call).parse_json<Plan>() != plan {
        panic("a repeated post got another plan")
      }
    }

    if ann.get_json<Occupancy>("/jobs/{id}/occupancy") != rings[i] { panic("the ring is lost") }
    _ = ann.request("/jobs/{id}", web.Request { method: "DELETE" })
  }

  // Deleted jobs leave no work behind. A round of each would take the workers half a minute.
  for _ in 0..150 {
    id = post(ann, "r0", rings[0]).job.id
    _ = tasks.sleep(20ms)
    _ = ann.request("/jobs/{id}", web.Request { method: "DELETE" })
  }

  began = Clock.monotonic()
  _ = finished(ann, post(ann, "empty", empty_ring).job.id)
  if Clock.monotonic() - began > 10s { panic("deleted jobs kept the workers busy") }

  // A search that's under way doesn't hold up a shutdown. On Windows, :term is a kill.
  _ = post(ann, "r0", rings[0])
  stopped = exec.stop(server, :term, 10s)
  if stopped is not :exited(0) and Process.system() is not :windows {
    panic("the server didn't stop cleanly")
  }

  outlast_a_shortage(rings[..2])
}
