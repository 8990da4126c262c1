// What clients are shown of a job. These aren't the stored types, so that a field that's added to
// one of those isn't sent by accident.
import error
import json { Json }
import ./access { Viewer }
import ./answer { Outcome, is_true_answer, lit_after, placed_lightpaths }
import ./intake { Kind }
import ./jobs { Status, StepCount }
import ./load { is_peak_load }
import ./occupancy { Channel, Lightpath, NewLightpath, Node, Occupancy }
import ./plan { a_safe_plan_ends_real, carry_out, is_safe_plan, replay }
import ./retune { Retune }
import ./ring { distinct_channels, has_distinct_ids, is_in_id_order, is_real }
import ./soundness { current_job, ends_packed, is_sound, job_at, occupancy_at, saved_steps }
import ./state { State }

pub data Summary is Json {
  id: Text,
  ring: Text,
  kind: Kind,
  status: Status,
  is_current: Bool,
  queued_at: Moment,
  channels_before: Int,
  channels_after: Int,  // after the steps so far
  peak_load: Int,
  step_count: Int,
}

// Whether the summary's figures are true of this occupancy and these steps.
pub spec fn Summary.describes(self, posted: Occupancy, steps: [Retune]) -> Bool {
  (@kind is :room) == (posted.wanted is not none)
    and @step_count == steps.size
    and @channels_before == distinct_channels(posted.lightpaths)
    and @channels_after == distinct_channels(replay(posted.lightpaths, steps))
    and is_peak_load(posted.nodes, posted.lightpaths, @peak_load)
}

pub fn summary(state: State, viewer: Viewer, id: Str) -> Summary {
  spec key = viewer.key(id)
  claim succeeds == state.jobs.has(key)
  claim if succeeds {
    result.id == id
      and job_at(state, key) is some(job)
      and result.ring == job.ring
      and result.status == job.status
      and result.is_current == (current_job(state, key.0, job.ring) == id)
  }

  claim if succeeds and is_sound(state) {
    occupancy_at(state, key) is some(posted) and result.describes(posted, saved_steps(state, key))
  }

  job = jobs.get(state, viewer, id)
  Summary {
    id,
    ring: job.ring,
    kind: job.start.kind,
    status: job.status,
    is_current: jobs.is_current(state, viewer, id, job),
    queued_at: job.queued_at,
    channels_before: job.start.channels_used,
    channels_after: job.channels_used,
    peak_load: job.start.peak_load,
    step_count: job.step_count,
  }
}

// Steps are numbered from 1. Light one channel, and only then release the other.
pub data Step is Json { step: Int, lightpath: Text, light: Channel, release: Channel }

// Whether the step tells field staff to make this retune. Its id fits that lightpath and no other.
pub spec fn Step.orders(self, retune: Retune, paths: [Lightpath]) -> Bool {
  @light == retune.light
    and @release == retune.release
    and retune.path < paths.size
    and every i in 0..paths.size { (paths[i].id == @lightpath) == (i == retune.path) }
}

// Whether `sent` is all of these retunes but the first `after`, in order and numbered.
pub spec fn lists(sent: [Step], retunes: [Retune], after: StepCount, paths: [Lightpath]) -> Bool {
  sent.size == max(retunes.size - after, 0) and every i in 0..sent.size {
    sent[i].step == after + i + 1 and sent[i].orders(retunes[after + i], paths)
  }
}

pub type Verdict = placed | link_full | not_found

// What became of a wanted lightpath.
pub data Entry is Json {
  id: Text,
  outcome: Verdict,
  channel: Channel? = none,
  after_step: Size? = none,
  link: Node? = none,
}

// Whether the entry says this of that lightpath, and no more.
pub spec fn Entry.tells(self, new: NewLightpath, outcome: Outcome) -> Bool {
  @id == new.id and match outcome {
    :placed(channel, after_step) =>
      @outcome is :placed and @channel == channel and @after_step == after_step and @link is none
    :link_full(link) =>
      @outcome is :link_full and @channel is none and @after_step is none and @link == link
    :not_found =>
      @outcome is :not_found and @channel is none and @after_step is none and @link is none
  }
}

pub spec fn tell(sent: [Entry], wanted: [NewLightpath], outcomes: [Outcome]) -> Bool {
  sent.size == outcomes.size <= wanted.size
    and every i in 0..sent.size { sent[i].tells(wanted[i], outcomes[i]) }
}

// Only a room job's plan has `wanted`.
pub data PlanReply is Json { job: Summary, steps: List<Step>, wanted: List<Entry>? }

// Leaves out the first `after` steps.
pub fn plan(state: State, viewer: Viewer, id: Str, after: StepCount = 0) -> PlanReply {
  spec key = viewer.key(id)
  spec saved = saved_steps(state, key)
  claim if is_sound(state) { succeeds == state.jobs.has(key) }
  claim if succeeds
      and is_sound(state)
      and result.job.status is :done
      and result.job.kind is :repack {
    ends_packed(state, key)
  }

  // Field staff are never sent to a fixed lightpath.
  claim if succeeds and is_sound(state) {
    occupancy_at(state, key) is some(posted) and every step in result.steps {
      every path in posted.lightpaths { not path.fixed or path.id != step.lightpath }
    }
  }

  claim if succeeds { result.job == summary(state, viewer, id) }
  claim if succeeds and is_sound(state) {
    occupancy_at(state, key) is some(posted)
      and is_safe_plan(posted, saved)
      and lists(result.steps, saved, after, posted.lightpaths)
  }

  claim if succeeds and is_sound(state) {
    job_at(state, key) is some(stored)
      and occupancy_at(state, key) is some(posted)
      and match result.wanted {
        none => posted.wanted is none
        some(sent) => posted.wanted is some(wanted)
          and tell(sent, wanted, stored.outcomes)
          and if stored.status is :done {
            sent.size == wanted.size and is_true_answer(posted, saved, stored.outcomes)
          } else {
            sent.is_empty() and saved.is_empty()
          }
      }
  }

  job = summary(state, viewer, id)
  Occupancy { lightpaths, wanted, .. } = jobs.occupancy_of(state, viewer, id)
  outcomes = jobs.get(state, viewer, id).outcomes
  retunes = jobs.steps_of(state, viewer, id, after)
  PlanReply {
    job,
    steps: numbered(retunes, after, lightpaths),
    wanted: wanted.map(asked => entries(asked, outcomes)),
  }
}

fn entries(wanted: [NewLightpath], outcomes: [Outcome]) -> List<Entry> {
  claim tell(result, wanted, outcomes)

  var sent = List<Entry>()
  for i, outcome in outcomes {
    id = wanted[i].id
    sent.push(match outcome {
      :placed(channel, after_step) => Entry { id, outcome: :placed, channel, after_step }
      :link_full(link) => Entry { id, outcome: :link_full, link }
      :not_found => Entry { id, outcome: :not_found }
    })
  }

  sent
}

fn numbered(retunes: [Retune], after: StepCount, paths: [Lightpath]) -> List<Step> {
  claim result.size == retunes.size
  claim if has_distinct_ids(paths) {
    every i in 0..result.size {
      result[i].step == after + i + 1 and result[i].orders(retunes[i], paths)
    }
  }

  var steps = List<Step>()
  for i, retune in retunes {
    Retune { path, light, release } = retune
    steps.push(Step { step: after + i + 1, lightpath: paths[path].id, light, release })
  }

  steps
}

// The occupancy that a done job ends on, ready to post again. Fails with 409 if it isn't done.
pub fn result_of(state: State, viewer: Viewer, id: Str) -> Occupancy {
  spec key = viewer.key(id)
  claim if is_sound(state) { succeeds == (job_at(state, key)?.status == :done) }
  claim if succeeds and is_sound(state) {
    job_at(state, key) is some(stored)
      and occupancy_at(state, key) is some(posted)
      and result.wanted is none
      and result.nodes == posted.nodes
      and result.channels == posted.channels
      and is_permutation(
        result.lightpaths,
        lit_after(posted, saved_steps(state, key), stored.outcomes),
      )
      and is_in_id_order(result.lightpaths)
  }

  claim if succeeds and is_sound(state) { is_real(result) }

  job = jobs.get(state, viewer, id)
  if job.status is not :done { fail error.conflict("the job isn't done", code: "not_done") }
  start = jobs.occupancy_of(state, viewer, id)
  var lightpaths = carry_out(start.lightpaths, jobs.steps_of(state, viewer, id))
  lightpaths.append(placed_lightpaths(start.new_lightpaths(), job.outcomes))
  proof if is_sound(state) { a_safe_plan_ends_real(start, saved_steps(state, key)) }
  prove if is_sound(state) { ring.are_real(start.nodes, start.channels, lightpaths) }
  lightpaths.sort_by(path => path.id[..])
  Occupancy { ..start, lightpaths, wanted: none }
}
