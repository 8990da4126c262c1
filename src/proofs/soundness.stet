// Why each kind of change keeps the stored jobs sound.
part of soundness

pub proof fn same_rounds_same_steps(a: State, b: State, key: JobKey, last: Int) {
  require every n: Int { n > last or round_at(a, key, n) == round_at(b, key, n) }
  decreases last
  claim steps_at(a, key, last) == steps_at(b, key, last)

  size = round_at(a, key, last).size
  if 0 < size <= last { same_rounds_same_steps(a, b, key, last - size) }
}

// Whether a change removed this job, or else left it and its rows alone.
pub spec fn is_gone_or_untouched(was: State, now: State, key: JobKey) -> Bool {
  now.jobs.row(key) is none
    or (identical(now.jobs.row(key), was.jobs.row(key))
      and identical(now.occupancies.row(key), was.occupancies.row(key))
      and every n: Int {
        identical(now.rounds.row((key.0, key.1, n)), was.rounds.row((key.0, key.1, n)))
      })
}

pub proof fn only_a_changed_job_matters(was: State, now: State, changed: JobKey) {
  require every key: JobKey { key == changed or is_gone_or_untouched(was, now, key) }
  claim if is_sound(was) and is_sound_at(now, changed) { is_sound(now) }

  prove every key: JobKey {
    if key != changed and is_sound_at(was, key) { is_sound_at(now, key) }
  } by {
    // A job's steps depend only on its own rounds.
    if job_at(now, key) is some(job) { same_rounds_same_steps(was, now, key, job.step_count) }
  }
}

pub proof fn no_changed_job(was: State, now: State) {
  require every key: JobKey { is_gone_or_untouched(was, now, key) }
  claim if is_sound(was) { is_sound(now) }

  prove every key: JobKey {
    if is_sound_at(was, key) { is_sound_at(now, key) }
  } by {
    // A job's steps depend only on its own rounds.
    if job_at(now, key) is some(job) { same_rounds_same_steps(was, now, key, job.step_count) }
  }
}

pub proof fn a_round_keeps_it_sound(was: State, now: State, key: JobKey, plan: Plan) {
  require every other: JobKey { other == key or is_gone_or_untouched(was, now, other) }
  require job_at(was, key) is some(earlier)
    and job_at(now, key) is some(job)
    and job.start == earlier.start
    and job.outcomes == earlier.outcomes
    and earlier.status is :searching
    and job.status is :searching
    and job.step_count == plan.steps.size
    and job.channels_used == distinct_channels(plan.end.lightpaths)
  require occupancy_at(was, key) == plan.start.occupancy()
    and occupancy_at(now, key) == plan.start.occupancy()
  require every n: Int {
    n == plan.steps.size or round_at(was, key, n) == round_at(now, key, n)
  }

  require if is_sound_at(was, key) {
    round_at(now, key, plan.steps.size).size > 0
      and saved_steps(was, key) + round_at(now, key, plan.steps.size) == plan.steps
  }

  claim if is_sound(was) { is_sound(now) and saved_steps(now, key) == plan.steps }

  if is_sound(was) { only_a_changed_job_matters(was, now, key) }
}

pub proof fn an_answer_keeps_it_sound(was: State, now: State, key: JobKey, answer: Answer) {
  require every other: JobKey { other == key or is_gone_or_untouched(was, now, other) }
  require job_at(was, key) is some(earlier)
    and job_at(now, key) is some(job)
    and job.start == earlier.start
    and job.status is :done
    and job.step_count == answer.steps.size
    and job.channels_used == answer.channels_used
    and job.outcomes == answer.outcomes
  require answer.posted.wanted is not none
    and occupancy_at(was, key) == answer.posted
    and occupancy_at(now, key) == answer.posted
  require answer.steps.is_empty() or round_at(now, key, answer.steps.size) == answer.steps
  claim saved_steps(now, key) == answer.steps
  claim if is_sound(was) { is_sound(now) }

  if is_sound(was) { only_a_changed_job_matters(was, now, key) }
}

pub proof fn a_new_status_keeps_it_sound(was: State, now: State, key: JobKey, status: Status) {
  require identical(now, State { ..was, jobs: now.jobs }), now.jobs.differs_only_at(was.jobs, key)
  require job_at(was, key) is some(earlier) and job_at(now, key) == Job { ..earlier, status }
  require job_at(was, key) is some(earlier) and not earlier.status.is_over
  require status is not :queued, if status is :done and is_sound(was) { ends_packed(was, key) }
  claim if is_sound(was) { is_sound(now) }
}
