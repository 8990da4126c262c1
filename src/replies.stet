// What clients are shown of a job. These aren't the stored types, so that a field that's added to
// one of those isn't sent by accident.
import error
import json { Json }
import ./access { Viewer }
import ./jobs { Status }
import ./occupancy { Channel }
import ./ring { Retune }
import ./state { State }

pub data Summary is Json {
  id: Text,
  ring: Text,
  status: Status,
  is_current: Bool,
  queued_at: Moment,
  channels_before: Int,
  channels_after: Int,  // after the steps so far
  peak_load: Int,
  step_count: Int,
}

pub fn summary(state: State, viewer: Viewer, id: Str) -> Summary {
  job = jobs.get(state, viewer, id)
  Summary {
    id,
    ring: job.ring,
    status: job.status,
    is_current: jobs.is_current(state, viewer, id, job),
    queued_at: job.queued_at,
    channels_before: job.start.channels_used,
    channels_after: job.channels_used,
    peak_load: job.start.peak_load,
    step_count: job.step_count,
  }
}

// Steps are numbered from 1. Light one channel, and only then release the other.
pub data Step is Json { step: Int, lightpath: Text, light: Channel, release: Channel }

pub data PlanReply is Json { job: Summary, steps: List<Step> }

pub fn plan(state: State, viewer: Viewer, id: Str) -> PlanReply {
  job = summary(state, viewer, id)
  PlanReply { job, steps: steps(state, viewer, id, after: 0, limit: job.step_count) }
}

// Up to `limit` of a job's steps, leaving out the first `after`.
pub fn steps(state: State, viewer: Viewer, id: Str, after: Int, limit: Int) -> List<Step> {
  retunes = jobs.steps_of(state, viewer, id, after, limit)

  // An occupancy is large, so it's read where it is.
  error.found(state.occupancies.read(viewer.key(id), stored => {
    lightpaths = viewer.open(stored).lightpaths
    List.filled_by(retunes.size, i => {
      Retune { path, light, release } = retunes[i]
      Step { step: after + i + 1, lightpath: lightpaths[path].id, light, release }
    })
  }))
}
