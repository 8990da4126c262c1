// What's true of every stored job. `State.rules` proves that each change keeps it so.
part proofs/soundness

import ./access { inside }
import ./answer { Answer, is_true_answer }
import ./jobs { Job, Status }
import ./occupancy { Occupancy }
import ./packed { has_needless_channel, is_packed }
import ./plan { Plan, is_safe_plan, replay }
import ./retune { Retune }
import ./ring { distinct_channels, is_in_id_order, is_real }
import ./state { JobKey, State }

pub spec fn job_at(state: State, key: JobKey) -> Job? { inside(try state.jobs.row(key)) }

pub spec fn occupancy_at(state: State, key: JobKey) -> Occupancy? {
  inside(try state.occupancies.row(key))
}

// The id of the job for the occupancy that an operator last posted for a ring.
pub spec fn current_job(state: State, operator: Str, ring: Str) -> Text? {
  post = try inside(try state.current.row((operator, ring)))
  post.job
}

// The steps of a job's round that ends with step `last`, or no steps if there's no such round.
pub spec fn round_at(state: State, key: JobKey, last: Int) -> [Retune] {
  stored = state.rounds.row((key.0, key.1, last)) else return []
  round = inside(stored) else return []
  round.steps
}

// A job's steps up to step `last`. There are fewer than that if a round is missing.
pub spec fn steps_at(state: State, key: JobKey, last: Int) -> [Retune] {
  decreases last
  claim result.size <= max(last, 0)

  round = round_at(state, key, last)
  if round.size == 0 or round.size > last { return [] }
  steps_at(state, key, last - round.size) + round
}

pub spec fn saved_steps(state: State, key: JobKey) -> [Retune] {
  steps_at(state, key, job_at(state, key)?.step_count else 0)
}

spec fn packs(posted: Occupancy, steps: [Retune]) -> Bool {
  is_packed(posted.nodes, replay(posted.lightpaths, steps), distinct_channels(posted.lightpaths))
}

// The steps are safe on the occupancy, and all that the job says about those two is true.
pub spec fn is_sound_job(job: Job, posted: Occupancy, steps: [Retune]) -> Bool {
  opaque
  is_real(posted)
    and is_in_id_order(posted.lightpaths)
    and job.start.describes(posted)
    and is_safe_plan(posted, steps)
    and job.step_count == steps.size
    and job.channels_used == distinct_channels(replay(posted.lightpaths, steps))
    and (job.status is not :queued or steps.size == 0)
    and match (job.start.kind, job.status) {
      (:repack, :done) => job.outcomes.is_empty() and packs(posted, steps)
      (:repack, _) => job.outcomes.is_empty()
      (:room, :done) => is_true_answer(posted, steps, job.outcomes)
      (:room, _) => job.outcomes.is_empty() and steps.size == 0
    }
}

// Whether the job is a repack, and its steps pack the ring.
pub spec fn ends_packed(state: State, key: JobKey) -> Bool {
  occupancy_at(state, key) is some(posted)
    and posted.wanted is none
    and packs(posted, saved_steps(state, key))
}

// This isn't part of `is_sound`, since a saved repack may have been finished before it was checked.
pub spec fn ends_with_no_needless_channel(state: State, key: JobKey) -> Bool {
  occupancy_at(state, key) is some(posted)
    and not has_needless_channel(posted.nodes, replay(posted.lightpaths, saved_steps(state, key)))
}

pub spec fn is_sound_at(state: State, key: JobKey) -> Bool {
  job = job_at(state, key) else return true
  posted = occupancy_at(state, key) else return false
  is_sound_job(job, posted, saved_steps(state, key))
}

pub spec fn is_sound(state: State) -> Bool {
  every key: JobKey { is_sound_at(state, key) }
}

pub proof fn a_new_store_is_sound() { claim is_sound(State {}) }
