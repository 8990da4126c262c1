// A job, to repack a ring or to make room on it, and each way in which one is read or changed.
import error
import server/private_rows { Private }
import server/saved_state { Tx }
import server/store
import ./access { Viewer }
import ./answer { Answer, Outcome }
import ./intake { Checked, Survey }
import ./occupancy { Name, Occupancy }
import ./plan { Complete, Plan }
import ./quota { Quota }
import ./retune { Retune }
import ./soundness {
  current_job, is_sound, is_sound_at, job_at, occupancy_at, saved_steps, steps_at,
}
import ./state { JobKey, State }

pub table Status | is_over: Bool {
  queued         | false
  searching      | false
  done           | true
  failed         | true
}

// A job's occupancy and its steps are large, so they have tables of their own.
pub data Job {
  ring: Name,
  queued_at: Moment,
  start: Survey,
  status: Status = :queued,
  step_count: Int = 0,
  channels_used: Int,            // after those steps
  outcomes: List<Outcome> = [],  // for each wanted lightpath, once the job is done
}

pub data JobIndexes {
  unfinished: store.Index<Text>,                  // by operator
  reusable: store.Index<(Text, Text, [u8; 32])>,  // by operator, ring and fingerprint
}

pub JobIndexes is store.Indexes<JobKey, Private<Job>> {
  fn add_keys(edit self, key: JobKey, stored: Private<Job>) {
    job = stored.read_for_index(@unfinished)
    if not job.status.is_over { @unfinished.add(key.0) }
    if job.status is not :failed {
      @reusable.add_unique((key.0, job.ring, job.start.fingerprint))
    }
  }
}

pub type StepCount = Int where it >= 0

// A batch of steps that were saved together, after one turn of the search.
pub data Round { steps: List<Retune> }

// A post of a ring. Its time lets watchers notice a ring that has changed, and changed back.
pub data Post { job: Text, at: Moment }

// Someone else's job gets 404, as if it didn't exist.
pub fn get(state: State, viewer: Viewer, id: Str) -> Job {
  viewer.open(error.found(state.jobs.get(viewer.key(id))))
}

pub fn occupancy_of(state: State, viewer: Viewer, id: Str) -> Occupancy {
  claim succeeds == state.occupancies.has(viewer.key(id))
  claim if succeeds { occupancy_at(state, viewer.key(id)) == result }

  viewer.open(error.found(state.occupancies.get(viewer.key(id))))
}

pub fn last_post(state: State, viewer: Viewer, ring: Str) -> Post? {
  stored = try state.current.get(viewer.key(ring))
  viewer.open(stored)
}

// Whether the job is for the occupancy that was last posted for its ring. If it isn't, the ring has
// changed, and the plan may no longer be safe to carry out.
pub fn is_current(state: State, viewer: Viewer, id: Str, job: Job) -> Bool {
  claim result == (current_job(state, viewer.operator(), job.ring) == id)

  last_post(state, viewer, job.ring)?.job == id
}

// The job's steps so far, leaving out the first `after`.
pub fn steps_of(state: State, viewer: Viewer, id: Str, after: StepCount = 0) -> List<Retune> {
  spec key = viewer.key(id)
  spec saved = saved_steps(state, key)
  claim if succeeds and is_sound_at(state, key) { result == saved[min(after, saved.size)..] }

  // Each round's size leads to the one before it.
  var steps = List<Retune>(), last = get(state, viewer, id).step_count
  while last > after {
    invariant if is_sound_at(state, key) {
      0 <= last <= saved.size
        and steps_at(state, key, last) == saved[..last]
        and steps == saved[min(max(last, after), saved.size)..]
    }

    stored = state.rounds.get((viewer.operator(), id, last)) else panic("a job's round is missing")
    round = viewer.open(stored).steps
    steps = round.last_items(last - after) + steps
    last -= round.size
  }

  steps
}

// Whether the job hasn't failed, and was posted under this name and this fingerprint.
pub spec fn is_reusable(state: State, key: JobKey, ring: Str, posted: Checked) -> Bool {
  job_at(state, key) is some(job)
    and job.status is not :failed
    and job.ring == ring
    and job.start.fingerprint == posted.survey.fingerprint
}

// Whether the only change to the jobs is a new one, which has no steps yet.
spec fn has_queued(was: State, now: State, key: JobKey) -> Bool {
  was.jobs.row(key) is none
    and now.jobs.differs_only_at(was.jobs, key)
    and job_at(now, key) is some(job)
    and job.status is :queued
    and job.step_count == 0
    and job.outcomes.is_empty()
    and job.channels_used == job.start.channels_used
}

// Returns the id of the job for this occupancy of the ring, which is a new one unless it has been
// posted before. Fails with 409 if a new one would take the operator over their quota.
pub fn post(edit state: State, edit tx: Tx, ring: Name, posted: Checked, allowed: Quota) -> Text {
  spec operator = old tx.user_id
  spec is_admitted = allowed.admits(old state, operator, posted.occupancy)
  claim if is_sound(old state) { is_sound(state) }

  // No job is added unless the quota admits it.
  claim is_admitted or identical(state.jobs, (old state).jobs)

  // A post is only refused if it needs a job that the quota doesn't admit, and then it changes
  // nothing.
  claim if fails { identical(state, old state) }
  claim if fails and is_sound(old state) {
    not is_admitted and every earlier: Text {
      not is_reusable(old state, (operator, earlier), ring, posted)
    }
  }

  // A changed ring never gets an earlier plan.
  claim if succeeds {
    is_reusable(state, (operator, result), ring, posted)
      and occupancy_at(state, (operator, result)) == posted.occupancy
  }

  // An unchanged one does, and that job is left as it was.
  claim every earlier: Text {
    if succeeds and is_reusable(old state, (operator, earlier), ring, posted) {
      result == earlier and identical(state, State { ..old state, current: state.current })
    }
  }

  claim if succeeds {
    identical(state.jobs, (old state).jobs) or has_queued(old state, state, (operator, result))
  }

  // That job is now the ring's current one, and other rings keep theirs.
  claim if succeeds {
    current_job(state, operator, ring) == result
      and state.current.differs_only_at((old state).current, (operator, ring))
  }

  viewer = access.writer_for(tx)
  earlier = earlier_job(state, viewer, ring, posted)
  if earlier is none { allowed.enforce(state, viewer.operator(), posted.occupancy) }

  id = earlier else queue(edit state, edit tx, viewer, ring, posted)
  state.current.put(viewer.key(ring), Private(viewer.operator(), Post { job: id, at: tx.now }))
  id
}

fn earlier_job(state: State, viewer: Viewer, ring: Name, posted: Checked) -> Text? {
  claim if is_sound(state) { succeeds }
  claim if succeeds and result is some(id) {
    is_reusable(state, viewer.key(id), ring, posted)
      and occupancy_at(state, viewer.key(id)) == posted.occupancy
  }

  claim every id: Text {
    if succeeds and is_reusable(state, viewer.key(id), ring, posted) { result == id }
  }

  ((_, id), _) =
    try state.jobs.find(it => it.reusable, (viewer.operator(), ring, posted.survey.fingerprint))
  prove if is_sound(state) { is_sound_at(state, viewer.key(id)) }
  if occupancy_of(state, viewer, id) != posted.occupancy { panic("two rings have one fingerprint") }
  id
}

fn queue(edit state: State, edit tx: Tx, viewer: Viewer, ring: Name, posted: Checked) -> Text {
  claim if is_sound(old state) { is_sound(state) }
  claim identical(state.current, (old state).current)
  claim has_queued(old state, state, viewer.key(result))
  claim is_reusable(state, viewer.key(result), ring, posted)
    and occupancy_at(state, viewer.key(result)) == posted.occupancy

  id = tx.new_id()
  job = Job {
    ring,
    queued_at: tx.now,
    start: posted.survey,
    channels_used: posted.survey.channels_used,
  }

  state.jobs.insert(viewer.key(id), Private(viewer.operator(), job))
  state.occupancies.insert(viewer.key(id), Private(viewer.operator(), posted.occupancy))
  prove is_sound_at(state, viewer.key(id))
  id
}

pub fn delete(edit state: State, tx: Tx, id: Str) {
  claim if succeeds and is_sound(old state) { is_sound(state) }

  viewer = access.writer_for(tx)
  job = get(state, viewer, id)
  if is_current(state, viewer, id, job) { state.current.remove(viewer.key(job.ring)) }
  state.jobs.remove(viewer.key(id))
  state.occupancies.remove(viewer.key(id))
  _ = state.rounds.remove_range(:under(viewer.key(id)))
  proof soundness.no_changed_job(old state, state)
}

// The oldest few unfinished jobs of each operator.
pub fn due(state: State, per_operator: Int) -> List<JobKey> {
  var keys = List<JobKey>(), last_operator = ""
  loop {
    [(operator, _)] =
      state.jobs.all_by(it => it.unfinished).after(last_operator).limit(1).keys() else break
    keys.append(state.jobs.all_with_key(it => it.unfinished, operator).limit(per_operator).keys())
    last_operator = operator
  }

  keys
}

pub fn is_unfinished(state: State, key: JobKey) -> Bool {
  not state.jobs.all_with_key(it => it.unfinished, key.0).from(key).through(key).keys().is_empty()
}

// Marks the job as searching, and returns its occupancy and the steps that it already has.
pub fn begin(edit state: State, tx: Tx, id: Str) -> (Occupancy, List<Retune>) {
  claim if succeeds and is_sound(old state) { is_sound(state) }

  viewer = access.writer_for(tx)
  set_status(edit state, viewer, id, :searching)
  (occupancy_of(state, viewer, id), steps_of(state, viewer, id))
}

// Whether the only change is that a job has one more round, which ends with step `last`.
spec fn has_added_round(was: State, now: State, key: JobKey, last: Int) -> Bool {
  identical(now, State { ..was, jobs: now.jobs, rounds: now.rounds })
    and now.jobs.differs_only_at(was.jobs, key)
    and now.rounds.differs_only_at(was.rounds, (key.0, key.1, last))
    and job_at(was, key) is some(earlier)
    and job_at(now, key) is some(job)
    and earlier.status is :searching
    and job == Job { ..earlier, step_count: job.step_count, channels_used: job.channels_used }
    and earlier.step_count < last
    and job.step_count == last
    and soundness.round_at(now, key, last).size == last - earlier.step_count
}

// Saves the steps of `plan` that the job lacks. Fails with 409 unless it goes on from those that
// the job has, which it may not if a save that seemed to fail went through.
pub fn add_steps(edit state: State, tx: Tx, id: Str, plan: Plan) {
  claim if succeeds and is_sound(old state) { is_sound(state) }
  claim if succeeds and is_sound(old state) { saved_steps(state, (tx.user_id, id)) == plan.steps }
  claim if succeeds {
    has_added_round(old state, state, (tx.user_id, id), plan.steps.size)
  }

  viewer = access.writer_for(tx)
  key = viewer.key(id)
  saved = steps_of(state, viewer, id)
  if not plan.continues(occupancy_of(state, viewer, id), saved) or plan.steps.size == saved.size {
    fail error.conflict("the plan doesn't add to the job's steps")
  }

  update(edit state, viewer, id, job => {
    if job.step_count != saved.size { panic("a job's rounds don't add up to its steps") }
    if job.status is not :searching { fail error.conflict("the job hasn't begun") }
    job.step_count = plan.steps.size
    job.channels_used = plan.end.channels_used()
  })

  round = Round { steps: copy plan.steps[saved.size..] }
  state.rounds.insert((viewer.operator(), id, plan.steps.size), Private(viewer.operator(), round))
  proof soundness.a_round_keeps_it_sound(old state, state, key, plan)
}

// Marks a repack as done. Fails with 409 unless it has saved just the steps of this plan.
pub fn finish(edit state: State, tx: Tx, id: Str, complete: Complete) {
  claim if succeeds and is_sound(old state) { is_sound(state) }

  viewer = access.writer_for(tx)
  saved = steps_of(state, viewer, id)
  if not complete.plan.continues(occupancy_of(state, viewer, id), saved)
      or complete.plan.steps.size != saved.size {
    fail error.conflict("the plan isn't the job's")
  }

  set_status(edit state, viewer, id, :done)
}

// Whether the only change is that a job is done, with this answer's outcomes and any steps it has.
spec fn has_answered(was: State, now: State, key: JobKey, answer: Answer) -> Bool {
  last = answer.steps.size
  identical(now, State { ..was, jobs: now.jobs, rounds: now.rounds })
    and now.jobs.differs_only_at(was.jobs, key)
    and job_at(was, key) is some(earlier)
    and job_at(now, key) is some(job)
    and earlier.status is :searching
    and earlier.step_count == 0
    and job == Job {
      ..earlier,
      status: :done,
      step_count: last,
      channels_used: job.channels_used,
      outcomes: answer.outcomes,
    }
    and if last == 0 {
      identical(now.rounds, was.rounds) and job.channels_used == earlier.channels_used
    } else {
      now.rounds.differs_only_at(was.rounds, (key.0, key.1, last))
        and was.rounds.row((key.0, key.1, last)) is none
        and soundness.round_at(now, key, last).size == last
    }
}

// Saves a room job's steps and outcomes, and marks it as done. Fails with 409 unless the answer is
// for its occupancy.
pub fn save_answer(edit state: State, tx: Tx, id: Str, answer: Answer) {
  claim if succeeds and is_sound(old state) { is_sound(state) }
  claim if succeeds { saved_steps(state, (tx.user_id, id)) == answer.steps }
  claim if succeeds { has_answered(old state, state, (tx.user_id, id), answer) }

  viewer = access.writer_for(tx)
  if answer.posted.wanted is none or occupancy_of(state, viewer, id) != answer.posted {
    fail error.conflict("the answer isn't the job's")
  }

  update(edit state, viewer, id, job => {
    if job.status is not :searching { fail error.conflict("the job hasn't begun") }
    if job.step_count != 0 { panic("a room job has steps before it's done") }
    if answer.steps.is_empty() and job.channels_used != answer.channels_used {
      panic("a job's count of channels is wrong")
    }

    job.step_count = answer.steps.size
    job.channels_used = answer.channels_used
    job.outcomes = answer.outcomes
    job.status = :done
  })

  if not answer.steps.is_empty() {
    round = Private(viewer.operator(), Round { steps: answer.steps })
    state.rounds.insert((viewer.operator(), id, answer.steps.size), round)
  }

  proof soundness.an_answer_keeps_it_sound(old state, state, viewer.key(id), answer)
}

// Marks the job as failed. It keeps the steps that it has.
pub fn give_up(edit state: State, tx: Tx, id: Str) {
  claim if succeeds and is_sound(old state) { is_sound(state) }

  set_status(edit state, access.writer_for(tx), id, :failed)
}

fn set_status(edit state: State, viewer: Viewer, id: Str, status: Status) {
  proved require status is not :queued
  proved require if status is :done and is_sound(state) {
    soundness.ends_packed(state, viewer.key(id))
      and soundness.ends_with_no_needless_channel(state, viewer.key(id))
  }

  claim if succeeds and is_sound(old state) { is_sound(state) }

  update(edit state, viewer, id, job => {
    if status is :done and job.status is not :searching {
      fail error.conflict("the job hasn't begun")
    }

    job.status = status
  })

  proof soundness.a_new_status_keeps_it_sound(old state, state, viewer.key(id), status)
}

// Fails with 409 if the job is over, as it may be if a save that seemed to fail went through.
fn update<E>(edit state: State, viewer: Viewer, id: Str, change: fn(edit Job) fails E)
    fails E | error.Error {
  var job = get(state, viewer, id)
  if job.status.is_over { fail error.conflict("the job is over") }
  change(edit job)
  state.jobs.put(viewer.key(id), Private(viewer.operator(), job))
}
