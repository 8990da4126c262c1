// Helpers for the scripts that run the built server. A script is given the program's path in
// PROGRAM, a free port in PORT, and its address in URL.
import exec
import io
import json { Json }
import settings
import tasks
import web
import /src/occupancy { Occupancy }
import ./sample_rings { north_ring }

data Login is Json { name: Text, password: Text }
data Joined is Json { token: Text }
pub data Job is Json { id: Text, status: Text, channels_after: Int, peak_load: Int }
pub data Step is Json { lightpath: Text, light: Int, release: Int }
pub data Plan is Json { job: Job, steps: List<Step> }

// Starts the server, and waits until it says that it's ready.
pub fn start(variables: List<exec.EnvVar> = []) -> exec.Child {
  program = settings.program("PROGRAM") else panic("PROGRAM isn't set")
  options = exec.Start {
    output: :pipe,
    error: :inherit,
    settings: variables,
    overrides: exec.any_environment(),
  }

  :started(server) = exec.start(program, options) else panic("the server didn't start")
  if Exec.stream(server, :output)?.next() is none { panic("the server didn't start") }
  server
}

// Starts the server on a copy of a data folder that an earlier build wrote.
pub fn start_on(saved_files: [(Str, [u8])]) -> exec.Child {
  io.make_folders("data")
  for (name, contents) in saved_files { io.save("data/{name}", contents) }
  start()
}

pub fn join(name: Str) -> web.Client { sign_in("/join", name) }

pub fn log_in(name: Str) -> web.Client { sign_in("/login", name) }

fn sign_in(route: Url, name: Str) -> web.Client {
  url = settings.url("URL") else panic("URL isn't set")
  var api = web.Client { site: web.site(url) }
  login = Login { name, password: "a long password" }
  api.auth =
    web.bearer_from_secret(copy api.post_json<Joined>(route, json.encode(login)).token, url)
  api
}

pub fn post(api: web.Client, ring: Str, posted: Occupancy) -> Plan {
  api.post_json<Plan>("/rings/{ring}/jobs", json.encode(posted))
}

// The same, for a script that looks at the reply's status, or sends headers.
pub fn reply_to_post(
  api: web.Client,
  ring: Str,
  posted: Occupancy,
  headers: [(Str, Str)] = [],
) -> web.Response {
  call = web.Request { method: "POST", headers, body: :json(json.encode(posted)) }
  :response(reply) = api.send("/rings/{ring}/jobs", call) else panic("a post got no reply")
  reply
}

pub fn delete(api: web.Client, id: Str) {
  reply = api.request("/jobs/{id}", web.Request { method: "DELETE" })
  if reply.status != 204 { panic("the job wasn't deleted") }
}

// Waits for the job to be done, and returns its plan.
pub fn finished(api: web.Client, id: Str) -> Plan {
  for _ in 0..3000 {
    status = api.get_json<Job>("/jobs/{id}").status
    if status == "done" { return api.get_json<Plan>("/jobs/{id}/plan") }
    if status == "failed" { panic("the job failed") }
    _ = tasks.sleep(100ms)
  }

  panic("the job took over five minutes")
}

pub const north_steps: List<Step> = [
  Step { lightpath: "b", light: 2, release: 5 },
  Step { lightpath: "c", light: 1, release: 8 },
]

pub fn expect_north_planned(api: web.Client) {
  plan = finished(api, post(api, "north", north_ring()).job.id)
  if plan.steps != north_steps { panic("north didn't get its two steps") }
}
