// These tests break each rule in `State.rules` on purpose. The routes never do, so nothing else
// would notice if a rule were weakened or removed.

import ./intake
import ./ring

const empty_ring = Occupancy { nodes: 4, channels: 8, lightpaths: [] }

// Returns whether the rules let `user_id` make this edit, starting from a State in which Ann has
// one job.
fn is_allowed(user_id: Str, make_edit: fn(edit State)) -> Bool {
  var before = State {}
  add_job(edit before, "ann", "0")
  var after = copy before, tx = saved_state.fake_tx(user_id, Moment.epoch())
  make_edit(edit after)
  saved_state.run_rules(before, after, edit tx)
  tx.broken_rule is none
}

fn job_for(ring: Str) -> Job {
  start = intake.Survey { fingerprint: [0; 32], channels_used: 0, peak_load: 0 }
  Job { ring, queued_at: Moment.epoch(), start, channels_used: 0 }
}

fn add_job(edit state: State, owner: Str, id: Str) {
  state.jobs.put((owner, id), Private(owner, job_for(id)))
  state.current.put((owner, id), Private(owner, Post { job: id, at: Moment.epoch() }))
  state.rounds.put((owner, id, 1), Private(owner, Round { steps: [] }))
  state.occupancies.put((owner, id), Private(owner, empty_ring))
}

fn remove_job(edit state: State) {
  state.jobs.remove(("ann", "0"))
  state.occupancies.remove(("ann", "0"))
  state.rounds.remove(("ann", "0", 1))
}

test "an operator changes only their own rows" {
  expect is_allowed("ann", remove_job) and not is_allowed("bo", remove_job)
  expect not is_allowed("bo", state => add_job(edit state, "ann", "1"))
  expect not is_allowed("bo", state => state.jobs.put(("ann", "1"), Private("bo", job_for("1"))))
  expect not is_allowed(
    "bo",
    state => state.occupancies.put(("ann", "1"), Private("bo", empty_ring)),
  )
  expect not is_allowed("bo", state => state.rounds.put(("ann", "0", 2), Private("bo", Round {
    steps: [],
  })))

  expect not is_allowed("bo", state => state.current.remove(("ann", "0")))
  expect not is_allowed(
    "bo",
    state => state.occupancies.put(("bo", "1"), Private("ann", empty_ring)),
  )
}

test "a job's occupancy and saved steps never change" {
  round = Private("ann", Round { steps: [ring.Retune { path: 0, light: 1, release: 2 }] })
  expect is_allowed("ann", state => state.rounds.put(("ann", "0", 2), round))
  expect not is_allowed("ann", state => state.rounds.put(("ann", "0", 1), round))
  expect not is_allowed("ann", state => state.rounds.remove(("ann", "0", 1)))

  other_ring = Private("ann", Occupancy { ..empty_ring, nodes: 5 })
  expect not is_allowed("ann", state => state.occupancies.put(("ann", "0"), other_ring))
}

test "a deleted job leaves nothing behind" {
  leaves_steps = each(true, false)
  expect not is_allowed("ann", state => {
    state.jobs.remove(("ann", "0"))
    if leaves_steps {
      state.occupancies.remove(("ann", "0"))
    } else {
      state.rounds.remove(("ann", "0", 1))
    }
  })
}

test "an operator has at most 1,000 jobs" {
  expect is_allowed("ann", state => for i in 1..1000 { add_job(edit state, "ann", "{i}") })
  expect not is_allowed("ann", state => for i in 1..1001 { add_job(edit state, "ann", "{i}") })
}

test "a removed operator's rows are deleted, and nobody else's are" {
  var state = State {}, tx = saved_state.fake_tx("ann", Moment.epoch())
  for owner in ["ann", "bo"] { add_job(edit state, owner, "0") }
  state.remove_member(edit tx, "ann")
  expect state.jobs.all().keys() == [("bo", "0")]
  expect state.rounds.all().keys() == [("bo", "0", 1)]
  expect state.current.all().keys() == [("bo", "0")]
  expect state.occupancies.all().keys() == [("bo", "0")]
}
