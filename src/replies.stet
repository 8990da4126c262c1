// What clients are shown of a job. These aren't the stored types, so that a field that's added to
// one of those isn't sent by accident.
import error
import json { Json }
import ./access { Viewer }
import ./intake { Kind }
import ./jobs { Status, StepCount }
import ./occupancy { Channel, Lightpath, Occupancy }
import ./plan { carry_out, is_safe_plan, replay }
import ./ring { Retune, distinct_channels, has_distinct_ids, is_in_id_order, is_peak_load }
import ./soundness {
  current_job, ends_packed, is_sound, is_sound_at, job_at, occupancy_at, saved_steps,
}
import ./state { State }

pub data Summary is Json {
  id: Text,
  ring: Text,
  kind: Kind,
  status: Status,
  is_current: Bool,
  queued_at: Moment,
  channels_before: Int,
  channels_after: Int,  // after the steps so far
  peak_load: Int,
  step_count: Int,
}

// Whether the summary's figures are true of this occupancy and these steps.
pub spec fn Summary.describes(self, posted: Occupancy, steps: [Retune]) -> Bool {
  (@kind is :room) == (posted.wanted is not none)
    and @step_count == steps.size
    and @channels_before == distinct_channels(posted.lightpaths)
    and @channels_after == distinct_channels(replay(posted.lightpaths, steps))
    and is_peak_load(posted.nodes, posted.lightpaths, @peak_load)
}

pub fn summary(state: State, viewer: Viewer, id: Str) -> Summary {
  spec key = viewer.key(id)
  claim succeeds == state.jobs.has(key)
  claim if succeeds {
    result.id == id
      and job_at(state, key) is some(job)
      and result.ring == job.ring
      and result.status == job.status
      and result.is_current == (current_job(state, key.0, job.ring) == id)
  }

  claim if succeeds and is_sound(state) {
    occupancy_at(state, key) is some(posted) and result.describes(posted, saved_steps(state, key))
  }

  job = jobs.get(state, viewer, id)
  Summary {
    id,
    ring: job.ring,
    kind: job.start.kind,
    status: job.status,
    is_current: jobs.is_current(state, viewer, id, job),
    queued_at: job.queued_at,
    channels_before: job.start.channels_used,
    channels_after: job.channels_used,
    peak_load: job.start.peak_load,
    step_count: job.step_count,
  }
}

// Steps are numbered from 1. Light one channel, and only then release the other.
pub data Step is Json { step: Int, lightpath: Text, light: Channel, release: Channel }

// Whether the step tells field staff to make this retune. Its id fits that lightpath and no other.
pub spec fn Step.orders(self, retune: Retune, paths: [Lightpath]) -> Bool {
  @light == retune.light
    and @release == retune.release
    and retune.path < paths.size
    and every i in 0..paths.size { (paths[i].id == @lightpath) == (i == retune.path) }
}

// Whether `sent` is all of these retunes but the first `after`, in order and numbered.
pub spec fn lists(sent: [Step], retunes: [Retune], after: StepCount, paths: [Lightpath]) -> Bool {
  sent.size == max(retunes.size - after, 0) and every i in 0..sent.size {
    sent[i].step == after + i + 1 and sent[i].orders(retunes[after + i], paths)
  }
}

pub data PlanReply is Json { job: Summary, steps: List<Step> }

// Leaves out the first `after` steps.
pub fn plan(state: State, viewer: Viewer, id: Str, after: StepCount = 0) -> PlanReply {
  spec key = viewer.key(id)
  spec saved = saved_steps(state, key)
  claim if is_sound(state) { succeeds == state.jobs.has(key) }
  claim if succeeds and is_sound(state) and result.job.status is :done { ends_packed(state, key) }
  claim if succeeds { result.job == summary(state, viewer, id) }
  claim if succeeds and is_sound(state) {
    occupancy_at(state, key) is some(posted)
      and is_safe_plan(posted, saved)
      and lists(result.steps, saved, after, posted.lightpaths)
  }

  job = summary(state, viewer, id)
  lightpaths = jobs.occupancy_of(state, viewer, id).lightpaths
  retunes = jobs.steps_of(state, viewer, id, after)
  PlanReply { job, steps: numbered(retunes, after, lightpaths) }
}

fn numbered(retunes: [Retune], after: StepCount, paths: [Lightpath]) -> List<Step> {
  claim result.size == retunes.size
  claim if has_distinct_ids(paths) {
    every i in 0..result.size {
      result[i].step == after + i + 1 and result[i].orders(retunes[i], paths)
    }
  }

  var steps = List<Step>()
  for i, retune in retunes {
    Retune { path, light, release } = retune
    steps.push(Step { step: after + i + 1, lightpath: paths[path].id, light, release })
  }

  steps
}

// The occupancy that a done job ends on, ready to post again. Fails with 409 if it isn't done.
pub fn ending(state: State, viewer: Viewer, id: Str) -> Occupancy {
  spec key = viewer.key(id)
  claim if is_sound(state) { succeeds == (job_at(state, key)?.status == :done) }
  claim if succeeds and is_sound(state) {
    occupancy_at(state, key) is some(posted)
      and result.nodes == posted.nodes
      and result.channels == posted.channels
      and is_permutation(result.lightpaths, replay(posted.lightpaths, saved_steps(state, key)))
      and is_in_id_order(result.lightpaths)
  }

  job = jobs.get(state, viewer, id)
  if job.status is not :done { fail error.conflict("the job isn't done", code: "not_done") }
  Occupancy { nodes, channels, lightpaths, .. } = jobs.occupancy_of(state, viewer, id)
  Occupancy { nodes, channels, lightpaths: carry_out(lightpaths, jobs.steps_of(state, viewer, id)) }
}
