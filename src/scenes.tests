// Helpers for the tests that run the real server on a simulated network, disk and clock.
import json
import server/scenarios { TestClient, anonymous, as_user, becomes_true }
import ./answer { Outcome }
import ./main
import ./model
import ./occupancy { Occupancy }
import ./random_rings { fragmented, wanting }
import ./replies { PlanReply }
import ./room_model

pub fn with_server(scenario: fn()) { scenarios.run(main.main, scenario) }

// Each setting is written as "NAME=value".
pub fn with_settings(settings: [Str], scenario: fn()) {
  scenarios.run(main.main, settings: settings, scenario)
}

// Runs the server with a setting that it should refuse.
pub fn expect_no_start(name: Str, value: Str) {
  scenarios.run(main.main, autostart: false, settings: ["{name}={value}"], () => {
    server = scenarios.start_command("")
    expect server.wait_for_exit(1s) == 2 and server.stderr().contains(name)
  })
}

pub fn sign_up(name: Str) -> TestClient {
  as_user(name).with_login(anonymous().post("/join", "name={name}&password={name}+password", :form))
}

pub fn log_in(name: Str) -> TestClient {
  as_user(name)
    .with_login(anonymous().post("/login", "name={name}&password={name}+password", :form))
}

// Returns a client who holds a new key of this operator's, and the key's id.
pub fn hire(operator: TestClient, name: Str) -> (TestClient, Text) {
  body = json.object().put("label", name).put("password", "{operator.name} password").finish()
  key = operator.post("/staff-keys", body)
  (as_user(name).with_header("authorization", "Bearer {key.text_at("key")}"), key.text_at("id"))
}

// This one is so full that its steps are saved in three rounds.
pub fn crowded_ring() -> Occupancy {
  fragmented(5212, nodes: 10, channels: 10, tries: 120, longest: 7)
}

// This one's room search takes three turns, since it waits for two of a full repack.
pub fn crowded_room() -> Occupancy {
  ring = fragmented(1322, nodes: 10, channels: 10, tries: 120, longest: 7)
  wanting(ring, seed: 1323, count: 3, longest: 9)
}

// Returns the job's id.
pub fn queue_job(client: TestClient, ring: Str, posted: Occupancy) -> Text {
  client.post("/rings/{ring}/jobs", json.encode(posted)).text_at("job.id")
}

pub fn plan_now(client: TestClient, id: Str) -> PlanReply {
  json.decode<PlanReply>(client.get("/jobs/{id}/plan").body)
}

pub fn result_now(client: TestClient, id: Str) -> Occupancy {
  json.decode<Occupancy>(client.get("/jobs/{id}/result").body)
}

// Waits for the job to be done, and has the model carry out its plan.
pub fn checked_plan(client: TestClient, id: Str, posted: Occupancy) -> PlanReply {
  expect becomes_true(1m, () => client.get("/jobs/{id}").text_at("status") == "done")
  plan = plan_now(client, id)
  used = model.carry_out(posted, plan.steps.map(step => (step.lightpath, step.light, step.release)))
  expect plan.job.channels_after == used and plan.job.step_count == plan.steps.size
  for i, step in plan.steps { expect step.step == i + 1 }
  plan
}

// The same for a room job, whose result has to be what the model is left with.
pub fn checked_answer(client: TestClient, id: Str, posted: Occupancy) -> PlanReply {
  expect becomes_true(1m, () => client.get("/jobs/{id}").text_at("status") == "done")
  plan = plan_now(client, id)
  entries = plan.wanted else panic("the plan has no `wanted`")
  expect entries.map(entry => entry.id) == posted.new_lightpaths().map(new => new.id)
  outcomes = entries.map(
    entry => match (entry.outcome, entry.channel, entry.after_step, entry.link) {
      (:placed, some(channel), some(after_step), none) => Outcome.placed(channel, after_step)
      (:link_full, none, none, some(link)) => Outcome.link_full(link)
      (:not_found, none, none, none) => Outcome.not_found
      else => panic("an entry has the wrong fields")
    }
  )

  lightpaths = room_model.carry_out(
    posted,
    plan.steps.map(step => (step.lightpath, step.light, step.release)),
    outcomes,
  )
  expect result_now(client, id) == Occupancy { ..posted, lightpaths, wanted: none }

  was_lit = lightpaths.filter(path => not entries.any(entry => entry.id == path.id))
  expect plan.job.channels_after == Set.of(was_lit.map(path => path.channel)).size
  expect plan.job.peak_load == model.peak_load(posted)
  expect plan.job.kind is :room and plan.job.step_count == plan.steps.size
  plan
}
