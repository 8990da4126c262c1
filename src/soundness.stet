// What's true of every stored job. `State.rules` proves that each change keeps it so.
import ./access { inside }
import ./jobs { Job, Status }
import ./occupancy { Occupancy }
import ./plan { Plan, is_safe_plan, replay }
import ./ring { Retune, distinct_channels, is_in_id_order, is_packed, is_real }
import ./state { JobKey, State }

pub spec fn job_at(state: State, key: JobKey) -> Job? { inside(try state.jobs.row(key)) }

pub spec fn occupancy_at(state: State, key: JobKey) -> Occupancy? {
  inside(try state.occupancies.row(key))
}

// The id of the job for the occupancy that an operator last posted for a ring.
pub spec fn current_job(state: State, operator: Str, ring: Str) -> Text? {
  post = try inside(try state.current.row((operator, ring)))
  post.job
}

// The steps of a job's round that ends with step `last`, or no steps if there's no such round.
pub spec fn round_at(state: State, key: JobKey, last: Int) -> [Retune] {
  stored = state.rounds.row((key.0, key.1, last)) else return []
  round = inside(stored) else return []
  round.steps
}

// A job's steps up to step `last`. There are fewer than that if a round is missing.
pub spec fn steps_at(state: State, key: JobKey, last: Int) -> [Retune] {
  decreases last
  claim result.size <= max(last, 0)

  round = round_at(state, key, last)
  if round.size == 0 or round.size > last { return [] }
  steps_at(state, key, last - round.size) + round
}

pub spec fn saved_steps(state: State, key: JobKey) -> [Retune] {
  steps_at(state, key, job_at(state, key)?.step_count else 0)
}

// The steps are safe on the occupancy, and all that the job says about those two is true.
pub spec fn is_sound_job(job: Job, posted: Occupancy, steps: [Retune]) -> Bool {
  opaque
  is_real(posted)
    and is_in_id_order(posted.lightpaths)
    and job.start.describes(posted)
    and is_safe_plan(posted, steps)
    and job.step_count == steps.size
    and job.channels_used == distinct_channels(replay(posted.lightpaths, steps))
    and (job.status is not :queued or steps.size == 0)
    and (job.status is not :done or is_packed(posted.nodes, replay(posted.lightpaths, steps)))
}

pub spec fn ends_packed(state: State, key: JobKey) -> Bool {
  occupancy_at(state, key) is some(posted)
    and is_packed(posted.nodes, replay(posted.lightpaths, saved_steps(state, key)))
}

pub spec fn is_sound_at(state: State, key: JobKey) -> Bool {
  job = job_at(state, key) else return true
  posted = occupancy_at(state, key) else return false
  is_sound_job(job, posted, saved_steps(state, key))
}

pub spec fn is_sound(state: State) -> Bool {
  every key: JobKey { is_sound_at(state, key) }
}

pub proof fn a_new_store_is_sound() { claim is_sound(State {}) }

pub proof fn same_rounds_same_steps(a: State, b: State, key: JobKey, last: Int) {
  require every n: Int { n > last or round_at(a, key, n) == round_at(b, key, n) }
  decreases last
  claim steps_at(a, key, last) == steps_at(b, key, last)

  size = round_at(a, key, last).size
  if 0 < size <= last { same_rounds_same_steps(a, b, key, last - size) }
}

// Whether a change removed this job, or else left it and its rows alone.
pub spec fn is_gone_or_untouched(was: State, now: State, key: JobKey) -> Bool {
  now.jobs.row(key) is none
    or (identical(now.jobs.row(key), was.jobs.row(key))
      and identical(now.occupancies.row(key), was.occupancies.row(key))
      and every n: Int {
        identical(now.rounds.row((key.0, key.1, n)), was.rounds.row((key.0, key.1, n)))
      })
}

pub proof fn only_a_changed_job_matters(was: State, now: State, changed: JobKey) {
  require every key: JobKey { key == changed or is_gone_or_untouched(was, now, key) }
  claim if is_sound(was) and is_sound_at(now, changed) { is_sound(now) }

  prove every key: JobKey {
    if key != changed and is_sound_at(was, key) { is_sound_at(now, key) }
  } by {
    if job_at(now, key) is some(job) { same_rounds_same_steps(was, now, key, job.step_count) }
  }
}

pub proof fn no_changed_job(was: State, now: State) {
  require every key: JobKey { is_gone_or_untouched(was, now, key) }
  claim if is_sound(was) { is_sound(now) }

  prove every key: JobKey {
    if is_sound_at(was, key) { is_sound_at(now, key) }
  } by {
    if job_at(now, key) is some(job) { same_rounds_same_steps(was, now, key, job.step_count) }
  }
}

pub proof fn a_round_keeps_it_sound(was: State, now: State, key: JobKey, plan: Plan) {
  require every other: JobKey { other == key or is_gone_or_untouched(was, now, other) }
  require job_at(was, key) is some(earlier)
    and job_at(now, key) is some(job)
    and job.start == earlier.start
    and job.status is :searching
    and job.step_count == plan.steps.size
    and job.channels_used == distinct_channels(plan.end.lightpaths)
  require occupancy_at(was, key) == plan.start.occupancy()
    and occupancy_at(now, key) == plan.start.occupancy()
  require every n: Int {
    n == plan.steps.size or round_at(was, key, n) == round_at(now, key, n)
  }

  require if is_sound_at(was, key) {
    round_at(now, key, plan.steps.size).size > 0
      and saved_steps(was, key) + round_at(now, key, plan.steps.size) == plan.steps
  }

  claim if is_sound(was) { is_sound(now) and saved_steps(now, key) == plan.steps }

  if is_sound(was) {
    prove is_sound_at(was, key)
    prove job_at(was, key)?.step_count == saved_steps(was, key).size
    same_rounds_same_steps(was, now, key, saved_steps(was, key).size)
    prove saved_steps(now, key) == plan.steps
    prove is_sound_at(now, key)
    only_a_changed_job_matters(was, now, key)
  }
}

pub proof fn a_new_status_keeps_it_sound(was: State, now: State, key: JobKey, status: Status) {
  require identical(now, State { ..was, jobs: now.jobs }), now.jobs.differs_only_at(was.jobs, key)
  require job_at(was, key) is some(earlier) and job_at(now, key) == Job { ..earlier, status }
  require status is not :queued, if status is :done and is_sound(was) { ends_packed(was, key) }
  claim if is_sound(was) { is_sound(now) }

  if is_sound(was)
      and job_at(was, key) is some(earlier)
      and occupancy_at(was, key) is some(posted) {
    same_rounds_same_steps(was, now, key, earlier.step_count)
    prove is_sound_job(earlier, posted, saved_steps(was, key))
    prove is_sound_job(Job { ..earlier, status }, posted, saved_steps(was, key))
    prove is_sound_at(now, key)
  }

  only_a_changed_job_matters(was, now, key)
}
