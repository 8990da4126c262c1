// Searches for a short chain of retunes that clears a channel along an arc. Each lightpath in the
// way needs a channel of its own cleared first, and so on.
import ./estimates { cost_to_clear, estimate_costs, impossible }
import ./occupancy { Channel }
import ./retune { Retune }
import ./workspace { Workspace }

// A search gives up after looking at this many lightpaths and channels, which takes about 15 ms.
// It isn't timed, so that a ring always gets the same plan.
pub const usual_effort = 5_000_000

// `move_aside` gives up on a lightpath that takes more than this to move.
const effort_per_lightpath = 1_000_000

// No chain this long is tried, which keeps the search's recursion shallow.
pub const too_many_retunes = 1000

// Returns fewer than `to_beat` retunes that clear a channel, and that leave the layout on at most
// `max_channels_used`.
pub fn find(
  space: Workspace,
  arc: u64,
  max_channels_used: Int,
  to_beat: Int?,
  effort: Int,
) -> List<Retune>? {
  (likely_costs, _) = estimate_costs(space)
  var search = ChainSearch { space, max_channels_used, costs: likely_costs, effort_left: effort }
  likely = search.deepen(none, arc, to_beat else too_many_retunes)

  // The estimates lead quickly to long chains, but miss that one retune may serve twice. Counting
  // just one retune for each lightpath in the way is slower, and may find a shorter chain.
  at_least = likely_costs.map(cost => if cost == impossible { impossible } else { 1 })
  search = ChainSearch { space, max_channels_used, costs: at_least, effort_left: effort }
  search.deepen(none, arc, likely?.size else to_beat else too_many_retunes) else likely
}

// Moves one lightpath to another channel, after fewer than `to_beat` retunes of others. Returns all
// those retunes, and the workspace as they leave it.
pub fn move_aside(
  take space: Workspace,
  path: Size,
  take costs: List<Int>,
  max_channels_used: Int,
  to_beat: Int,
  edit effort_left: Int,
) -> (List<Retune>, Workspace)? {
  (arc, share) = (space.layout.arcs[path], min(effort_left, effort_per_lightpath))
  costs[path] = impossible  // It can't be moved to make way for itself.
  var search = ChainSearch { space, max_channels_used, costs, effort_left: share }
  steps = search.deepen(path, arc, to_beat)
  effort_left -= share - search.effort_left
  (try steps, take search.space)
}

// A channel that's being cleared along an arc, for a lightpath that's lit, or else the wanted one.
data Goal { path: Size?, arc: u64, channel: Channel }

// A method that returns true has met every goal. One that returns false has undone its retunes.
type ChainSearch {
  space: Workspace,
  max_channels_used: Int,
  costs: List<Int>,
  effort_left: Int,
  goals: List<Goal> = [],  // Each is for a lightpath that's in the way of the one before.
  steps: List<Retune> = [],
  was_cut_short: Bool = false,  // whether a larger allowance would have let it try more
}

// Clears a channel along the arc in fewer than `to_beat` retunes, and then moves any `path` there.
// Tries the chains that look shortest first.
fn ChainSearch.deepen(edit self, path: Size?, arc: u64, to_beat: Int) -> List<Retune>? {
  least = if path is none { 1 } else { 0 }  // A wanted lightpath is known to have no free channel.
  for allowance in least..to_beat {
    @was_cut_short = false
    if @try_each_channel(path, arc, allowance) { return @steps }
    if not @was_cut_short or @effort_left < 0 { break }
  }

  none
}

// Tries each channel that looks as if it could be cleared in `allowance` retunes.
fn ChainSearch.try_each_channel(edit self, path: Size?, arc: u64, allowance: Int) -> Bool {
  @effort_left -= @costs.size + @space.layout.channels
  for channel in 1..=@space.layout.channels {
    if @effort_left < 0 { return false }
    cost = cost_to_clear(@space, @costs, arc, channel)
    if cost > allowance {
      if cost < impossible { @was_cut_short = true }
      continue
    }

    @push_goal(Goal { path, arc, channel })

    // allow(may-not-terminate): each goal is for a retune, which comes out of the allowance.
    if @meet_goals(spare: allowance - cost) { return true }
    _ = @pop_goal()
  }

  false
}

// Meets the goals from last to first, in at most `spare` more retunes than they were estimated at.
fn ChainSearch.meet_goals(edit self, spare: Int) -> Bool {
  goal = @goals.last() else return @is_on_few_enough_channels()
  if @space.layout.blockers(goal.arc, goal.channel).max_by(path => @costs[path]) is some(hardest) {
    cost = replace(edit @costs[hardest], impossible)  // It can't be moved to make way for itself.
    is_found = @try_each_channel(hardest, @space.layout.arcs[hardest], allowance: spare + cost - 1)
    @costs[hardest] = cost
    return is_found
  }

  path = goal.path else return @is_on_few_enough_channels()
  met = @pop_goal()
  step = @space.retune(path, met.channel)
  @steps.push(step)
  if @meet_goals(spare) { return true }

  _ = @steps.pop()
  _ = @space.retune(path, step.release)
  @push_goal(met)
  false
}

fn ChainSearch.is_on_few_enough_channels(self) -> Bool {
  @space.channels_used() <= @max_channels_used
}

fn ChainSearch.push_goal(edit self, goal: Goal) {
  @space.reserve(goal.arc, goal.channel)
  @goals.push(goal)
}

fn ChainSearch.pop_goal(edit self) -> Goal {
  goal = @goals.pop() else panic("there's no goal")
  @space.release(goal.arc, goal.channel)
  goal
}
