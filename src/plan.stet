// A sequence of retunes that's safe to carry out. The search only proposes retunes, and nothing is
// saved or shown until it's part of a Plan.
import ./load { each_on_a_link_needs_a_channel, is_peak_load, load }
import ./occupancy { Lightpath, Lightpaths, Occupancy }
import ./packed { could_free_a_channel, could_move_any_down, has_needless_channel, is_packed }
import ./retune { Retune, after, during, is_hitless }
import ./ring { Ring, are_real, distinct_channels, has_no_clash, is_real }

// What's lit once these steps have been carried out.
pub spec fn replay(paths: [Lightpath], steps: [Retune]) -> [Lightpath] {
  claim result.size == paths.size

  last = steps.last() else return paths
  after(replay(paths, steps[..steps.size - 1]), last)
}

// Replays steps that have already been checked.
pub fn carry_out(paths: Lightpaths, steps: [Retune]) -> Lightpaths {
  claim result == replay(paths, steps)

  var lit = copy paths
  for step in steps { lit[step.path].channel = step.light }

  lit
}

// Each step is hitless on the ring as the earlier ones left it, and nothing clashes while its
// lightpath holds both channels, or afterward.
spec fn is_safe(start: Occupancy, steps: [Retune]) -> Bool {
  every k in 0..steps.size {
    is_safe_step(start, replay(start.lightpaths, steps[..k]), steps[k])
  }
}

pub spec fn is_safe_step(start: Occupancy, paths: [Lightpath], step: Retune) -> Bool {
  is_hitless(start.nodes, start.channels, paths, step)
    and has_no_clash(start.nodes, during(paths, step))
    and has_no_clash(start.nodes, after(paths, step))
}

spec fn has_same_routes(a: [Lightpath], b: [Lightpath]) -> Bool {
  a.size == b.size and every i in 0..a.size {
    a[i].id == b[i].id
      and a[i].from == b[i].from
      and a[i].to == b[i].to
      and a[i].direction == b[i].direction
      and a[i].fixed == b[i].fixed
  }
}

spec fn retunes_none_fixed(paths: [Lightpath], steps: [Retune]) -> Bool {
  every step in steps { step.path < paths.size and not paths[step.path].fixed }
}

// All that the specification asks of a plan for this occupancy.
pub spec fn is_safe_plan(start: Occupancy, steps: [Retune]) -> Bool {
  opaque
  end = replay(start.lightpaths, steps)
  is_safe(start, steps)
    and retunes_none_fixed(start.lightpaths, steps)
    and has_same_routes(start.lightpaths, end)
    and distinct_channels(end) <= distinct_channels(start.lightpaths)
}

// Wherever field staff stop, each fixed lightpath is as it was posted.
pub proof fn a_fixed_lightpath_never_moves(start: Occupancy, steps: [Retune], count: Int, i: Size) {
  require is_safe_plan(start, steps), 0 <= count <= steps.size
  require i < start.lightpaths.size, start.lightpaths[i].fixed
  decreases count
  claim replay(start.lightpaths, steps[..count])[i] == start.lightpaths[i]

  if count > 0 { a_fixed_lightpath_never_moves(start, steps, count - 1, i) }
}

pub proof fn a_safe_plan_ends_real(start: Occupancy, steps: [Retune]) {
  require is_real(start), is_safe_plan(start, steps)
  claim are_real(start.nodes, start.channels, replay(start.lightpaths, steps))

  steps_keep_it_real(start, steps, steps.size)
}

proof fn steps_keep_it_real(start: Occupancy, steps: [Retune], count: Int) {
  require is_real(start), is_safe(start, steps), 0 <= count <= steps.size
  decreases count
  claim are_real(start.nodes, start.channels, replay(start.lightpaths, steps[..count]))

  if count > 0 { steps_keep_it_real(start, steps, count - 1) }
}

pub type Plan { pub readonly start: Ring, pub readonly steps: List<Retune>, pub readonly end: Ring }
  claim @end.nodes == @start.nodes and @end.channels == @start.channels
  claim @end.lightpaths == replay(@start.lightpaths, @steps)
  claim is_safe_plan(@start.occupancy(), @steps)

pub fn Plan.new(start: Ring) -> Plan {
  claim result.start == start and result.steps.is_empty()

  Plan { start, steps: [], end: start }
}

pub type Refusal = not_hitless | moving_a_fixed_lightpath | more_channels

// Returns this plan with more steps at its end.
pub fn Plan.followed_by(self, more: [Retune]) -> Plan fails Refusal {
  claim if succeeds { result.start == @start and result.steps == @steps + more }

  var steps = @steps, end = @end
  for step in more {
    invariant end.lightpaths == replay(@start.lightpaths, steps)
      and is_safe(@start.occupancy(), steps)
      and retunes_none_fixed(@start.lightpaths, steps)

    if not end.retune(step) { fail Refusal.not_hitless }
    if @start.lightpaths[step.path].fixed { fail Refusal.moving_a_fixed_lightpath }
    steps.push(step)
  }

  if end.channels_used() > @start.channels_used() { fail Refusal.more_channels }
  Plan { start: @start, steps, end }
}

// Whether this plan is for that occupancy, and begins with those steps.
pub fn Plan.continues(self, posted: Occupancy, saved: [Retune]) -> Bool {
  claim result == (@start.occupancy() == posted and saved.is_prefix_of(@steps))

  @start.occupancy() == posted and saved.size <= @steps.size and @steps[..saved.size] == saved
}

// A plan that leaves every movable lightpath on the lowest channel that it may take, and no channel
// whose lightpaths would all fit on the others.
pub type Complete { pub readonly plan: Plan }
  claim is_packed(@plan.end.nodes, @plan.end.lightpaths, distinct_channels(@plan.start.lightpaths))
  claim not has_needless_channel(@plan.end.nodes, @plan.end.lightpaths)

pub fn Plan.as_complete(self) -> Complete? {
  spec is_complete = is_packed(@end.nodes, @end.lightpaths, distinct_channels(@start.lightpaths))
    and not has_needless_channel(@end.nodes, @end.lightpaths)
  claim result?.plan == if is_complete { some(self) } else { none }

  if could_move_any_down(@end, @start.channels_used()) or could_free_a_channel(@end) {
    none
  } else {
    Complete { plan: self }
  }
}

// No plan, however it's found, ends on fewer channels than its ring's peak load.
pub proof fn no_plan_beats_the_peak_load(plan: Plan, peak: Int) {
  require is_peak_load(plan.start.nodes, plan.start.lightpaths, peak)
  claim peak <= distinct_channels(plan.end.lightpaths)

  nodes = plan.start.nodes
  prove every link in 1..=nodes {
    load(nodes, plan.start.lightpaths, link) <= distinct_channels(plan.end.lightpaths)
  } by {
    each_on_a_link_needs_a_channel(nodes, plan.end.lightpaths, link)
  }
}
