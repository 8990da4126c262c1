// What clients are shown of a job. These aren't the stored types, so that a field that's added to
// one of those isn't sent by accident.
import json { Json }
import ./access { Viewer }
import ./jobs { Status, StepCount }
import ./occupancy { Channel }
import ./ring { Retune }
import ./state { State }

pub data Summary is Json {
  id: Text,
  ring: Text,
  status: Status,
  is_current: Bool,
  queued_at: Moment,
  channels_before: Int,
  channels_after: Int,  // after the steps so far
  peak_load: Int,
  step_count: Int,
}

pub fn summary(state: State, viewer: Viewer, id: Str) -> Summary {
  job = jobs.get(state, viewer, id)
  Summary {
    id,
    ring: job.ring,
    status: job.status,
    is_current: jobs.is_current(state, viewer, id, job),
    queued_at: job.queued_at,
    channels_before: job.start.channels_used,
    channels_after: job.channels_used,
    peak_load: job.start.peak_load,
    step_count: job.step_count,
  }
}

// Steps are numbered from 1. Light one channel, and only then release the other.
pub data Step is Json { step: Int, lightpath: Text, light: Channel, release: Channel }

pub data PlanReply is Json { job: Summary, steps: List<Step> }

// Leaves out the first `after` steps.
pub fn plan(state: State, viewer: Viewer, id: Str, after: StepCount = 0) -> PlanReply {
  lightpaths = jobs.occupancy_of(state, viewer, id).lightpaths
  var steps = List<Step>()
  for i, retune in jobs.steps_of(state, viewer, id, after) {
    Retune { path, light, release } = retune
    steps.push(Step { step: after + i + 1, lightpath: lightpaths[path].id, light, release })
  }

  PlanReply { job: summary(state, viewer, id), steps }
}
