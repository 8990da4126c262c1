// These tests break each rule in `State.rules` on purpose. The routes never do, so nothing else
// would notice if a rule were weakened or removed.

import settings
import /test/sample_rings { packed_ring }
import ./intake
import ./jobs { Status }
import ./retune { Retune }

with settings.Given = settings.give(quota.Quota {})

const empty_ring = Occupancy { nodes: 4, channels: 8, lightpaths: [] }

// Returns the first rule that `user_id` would break by this edit. It starts from a State in which
// Ann's job "0" has this status, and two steps in one round.
fn broken_rule(user_id: Str, make_edit: fn(edit State), status: Status = :searching) -> Text? {
  var before = State {}
  add_job(edit before, "ann", "0")
  put_round(edit before, last_step: 2, size: 2)
  put_job(edit before, Job { ..searching_job(), status })
  var after = copy before, tx = saved_state.fake_tx(user_id, Moment.epoch())
  make_edit(edit after)
  saved_state.run_rules(before, after, edit tx)
  tx.broken_rule.map(rule => "{rule}")
}

fn is_allowed(user_id: Str, make_edit: fn(edit State)) -> Bool {
  broken_rule(user_id, make_edit) is none
}

fn job_for(ring: Str) -> Job {
  start = intake.Survey { fingerprint: [0; 32], channels_used: 0, peak_load: 0 }
  Job { ring, queued_at: Moment.epoch(), start, channels_used: 0 }
}

fn searching_job(step_count: Int = 2) -> Job {
  Job { ..job_for("0"), status: :searching, step_count }
}

fn add_job(edit state: State, owner: Str, id: Str, posted: Occupancy = empty_ring) {
  state.jobs.put((owner, id), Private(owner, job_for(id)))
  state.current.put((owner, id), Private(owner, Post { job: id, at: Moment.epoch() }))
  state.occupancies.put((owner, id), Private(owner, posted))
}

fn put_job(edit state: State, job: Job, id: Str = "0") {
  state.jobs.put(("ann", id), Private("ann", job))
}

fn put_round(edit state: State, last_step: Int, size: Size, id: Str = "0") {
  steps = List.filled(size, Retune { path: 0, light: 1, release: 2 })
  state.rounds.put(("ann", id, last_step), Private("ann", Round { steps }))
}

// Saves a round, and the job's count of steps.
fn add_round(edit state: State, last_step: Int, size: Size, step_count: Int) {
  put_round(edit state, last_step, size)
  put_job(edit state, searching_job(step_count))
}

fn remove_job(edit state: State) {
  state.jobs.remove(("ann", "0"))
  state.current.remove(("ann", "0"))
  state.occupancies.remove(("ann", "0"))
  state.rounds.remove(("ann", "0", 2))
}

test "an operator changes only their own rows" {
  rule = "an operator changes only their own rows"
  job = Private("bo", job_for("1"))
  posted = Private("bo", empty_ring)
  round = Private("bo", Round { steps: [] })
  expect is_allowed("ann", remove_job) and broken_rule("bo", remove_job) == rule
  expect broken_rule("bo", state => add_job(edit state, "ann", "1")) == rule
  expect broken_rule("bo", state => state.jobs.put(("ann", "1"), job)) == rule
  expect broken_rule("bo", state => state.occupancies.put(("ann", "1"), posted)) == rule
  expect broken_rule("bo", state => state.rounds.put(("ann", "0", 3), round)) == rule
  expect broken_rule("bo", state => state.current.remove(("ann", "0"))) == rule
  expect broken_rule("bo", state => state.occupancies.put(("bo", "1"), Private("ann", empty_ring)))
    == rule
}

test "a job's occupancy and saved steps never change" {
  rule = "a job's occupancy and saved steps never change"
  expect broken_rule("ann", state => put_round(edit state, last_step: 2, size: 1)) == rule
  expect broken_rule("ann", state => state.rounds.remove(("ann", "0", 2))) == rule

  other_ring = Private("ann", Occupancy { ..empty_ring, nodes: 5 })
  expect broken_rule("ann", state => state.occupancies.put(("ann", "0"), other_ring)) == rule
}

test "a job stays with its ring and its occupancy" {
  rule = "a job stays with its ring and its occupancy"
  job = searching_job()
  other_start = intake.Survey { ..job.start, peak_load: 1 }
  expect broken_rule("ann", state => put_job(edit state, Job { ..job, ring: "1" })) == rule
  expect broken_rule("ann", state => put_job(edit state, Job { ..job, start: other_start })) == rule
  expect broken_rule("ann", state => put_job(edit state, job_for("1"), id: "1")) == rule
  expect broken_rule(
    "ann",
    state => state.occupancies.put(("ann", "1"), Private("ann", empty_ring)),
  ) == rule
}

test "steps are only added at a plan's end" {
  rule = "steps are only added at a plan's end"
  expect is_allowed("ann", state => add_round(edit state, last_step: 5, size: 3, step_count: 5))

  (last_step, size, step_count) = each(
    (1, 1, 2),  // It goes among the old steps.
    (1, 1, 1),
    (5, 4, 5),  // It overlaps them.
    (5, 2, 5),  // It leaves a gap.
    (5, 3, 2),  // The job doesn't count it.
    (5, 3, 6),
  )
  expect broken_rule("ann", state => add_round(edit state, last_step, size, step_count)) == rule
  expect broken_rule("ann", state => put_round(edit state, 1, 1, id: "no such job")) == rule
  for status in [Status.queued, :done, :failed] {
    expect broken_rule("ann", state => add_round(edit state, 5, 3, 5), status) == rule
  }
}

test "a job's counts follow its steps" {
  rule = "a job's counts follow its steps"
  edited = each(searching_job(1), searching_job(3), Job { ..searching_job(), channels_used: 1 })
  expect broken_rule("ann", state => put_job(edit state, edited)) == rule

  new = each(Job { ..job_for("1"), step_count: 1 }, Job { ..job_for("1"), channels_used: 1 })
  expect broken_rule("ann", state => {
    add_job(edit state, "ann", "1")
    put_job(edit state, new, id: "1")
  }) == rule
}

test "a job's status only moves forward" {
  rule = "a job's status only moves forward"
  (was, now) = (each(Status.all), each(Status.all))
  is_forward =
    was == now or (was, now) is (:queued, :searching | :failed) | (:searching, :done | :failed)
  broken =
    broken_rule("ann", state => put_job(edit state, Job { ..searching_job(), status: now }), was)
  expect if is_forward { broken is none } else { broken == rule }

  as_new = broken_rule("ann", state => {
    add_job(edit state, "ann", "1")
    put_job(edit state, Job { ..job_for("1"), status: now }, id: "1")
  })

  expect if now is :queued { as_new is none } else { as_new == rule }
}

fn make_current(edit state: State, ring: Str, job: Str) {
  state.current.put(("ann", ring), Private("ann", Post { job, at: Moment.epoch() + 1s }))
}

test "only a post sets a ring's current job" {
  rule = "only a post sets a ring's current job"
  expect is_allowed("ann", state => make_current(edit state, "0", job: "0"))
  expect broken_rule("ann", state => make_current(edit state, "0", job: "no such job")) == rule
  expect broken_rule("ann", state => make_current(edit state, "another ring", job: "0")) == rule
  expect broken_rule("ann", state => state.current.remove(("ann", "0"))) == rule

  // A job mustn't become current by finishing.
  expect broken_rule("ann", state => {
    put_job(edit state, Job { ..searching_job(), status: :done })
    make_current(edit state, "0", job: "0")
  }) == rule
}

test "a new job is current, and a deleted one isn't" {
  rule = "a new job is current, and a deleted one isn't"
  expect broken_rule("ann", state => {
    put_job(edit state, job_for("0"), id: "1")
    state.occupancies.put(("ann", "1"), Private("ann", empty_ring))
  }) == rule

  expect broken_rule("ann", state => {
    posts = copy state.current
    remove_job(edit state)
    state.current = posts
  }) == rule
}

test "a deleted job leaves nothing behind" {
  leaves_steps = each(true, false)
  expect broken_rule("ann", state => {
    state.jobs.remove(("ann", "0"))
    state.current.remove(("ann", "0"))
    if leaves_steps {
      state.occupancies.remove(("ann", "0"))
    } else {
      state.rounds.remove(("ann", "0", 2))
    }
  }) == "a deleted job leaves nothing behind"
}

test "an operator has at most 1,000 jobs" {
  expect is_allowed("ann", state => for i in 1..1000 { add_job(edit state, "ann", "{i}") })
  expect not is_allowed("ann", state => for i in 1..1001 { add_job(edit state, "ann", "{i}") })
}

test "a new job fits its operator's quota" {
  (largest, last_size) = (packed_ring(4096), each(992, 993))  // 992 makes 300,000.
  broken = broken_rule("ann", state => {
    for i in 1..=73 { add_job(edit state, "ann", "{i}", largest) }
    add_job(edit state, "ann", "last", packed_ring(last_size))
  })

  expect if last_size == 992 {
    broken is none
  } else {
    broken == "a new job fits its operator's quota"
  }
}

test "a removed operator's rows are deleted, and nobody else's are" {
  var state = State {}, tx = saved_state.fake_tx("ann", Moment.epoch())
  for owner in ["ann", "bo"] {
    add_job(edit state, owner, "0")
    state.rounds.put((owner, "0", 1), Private(owner, Round { steps: [] }))
  }

  state.remove_member(edit tx, "ann")
  expect state.jobs.all().keys() == [("bo", "0")]
  expect state.rounds.all().keys() == [("bo", "0", 1)]
  expect state.current.all().keys() == [("bo", "0")]
  expect state.occupancies.all().keys() == [("bo", "0")]
}
