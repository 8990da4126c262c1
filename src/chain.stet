// Searches for a short chain of retunes that clears a channel along an arc. Each lightpath in the
// way needs a channel of its own cleared first, and so on.
import ./occupancy { Channel }
import ./ring { Retune }
import ./shortcut
import ./workspace { Workspace }

// A search gives up after looking at this many lightpaths and channels, which takes about 15 ms.
// It isn't timed, so that a ring always gets the same plan.
pub const usual_effort = 5_000_000

// The greedy search is many small ones, so it gets this many times the effort.
const greedy_effort_factor = 8

// It gives up on a channel if one lightpath takes more than this to move.
const effort_per_lightpath = 1_000_000

// No chain this long is tried, which keeps the search's recursion shallow.
const too_many_retunes = 1000

// The cost of moving a lightpath that can't be moved.
const stuck = 1_000_000

// Returns fewer than `to_beat` retunes that clear a channel, and that leave the layout on at most
// `max_channels_used`.
pub fn find(
  space: Workspace,
  arc: u64,
  max_channels_used: Int,
  to_beat: Int?,
  effort: Int,
) -> List<Retune>? {
  (estimates, _) = estimate_costs(space)
  var search = Search { space, max_channels_used, costs: estimates, effort_left: effort }
  likely = search.deepen(none, arc, to_beat else too_many_retunes)

  // The estimates lead quickly to long chains, but miss that one retune may serve twice. Counting
  // just one retune for each lightpath in the way is slower, and may find a shorter chain.
  at_least = estimates.map(cost => if cost == stuck { stuck } else { 1 })
  search = Search { space, max_channels_used, costs: at_least, effort_left: effort }
  search.deepen(none, arc, likely?.size else to_beat else too_many_retunes) else likely
}

// Also returns fewer than `to_beat` retunes that clear a channel, and uses no channel that's empty.
//
// Where many lightpaths are in the way, `find` can spend all its effort on one channel, trying
// every way to move some of them when it's another that can't go. This never goes back on a
// lightpath that it has moved, so it gets to the other channels.
pub fn find_greedily(take space: Workspace, arc: u64, to_beat: Int?, effort: Int) -> List<Retune>? {
  space.reserve_empty_channels()
  (estimates, _) = estimate_costs(space)
  channels = List.filled_by(space.layout.channels, i => Channel(i + 1))
  var best: List<Retune>? = none, effort_left = effort * greedy_effort_factor
  for channel in channels.sorted_by(each => cost_to_clear(space, estimates, arc, each)) {
    limit = best?.size else to_beat else too_many_retunes
    if cost_to_clear(space, estimates, arc, channel) >= limit or effort_left <= 0 { break }
    best = clear_greedily(space, arc, channel, limit, edit effort_left) else best
  }

  best
}

// Moves each lightpath that's in the way by its own shortest chain, starting with the hardest.
fn clear_greedily(
  space: Workspace,
  arc: u64,
  channel: Channel,
  to_beat: Int,
  edit effort_left: Int,
) -> List<Retune>? {
  var cleared = copy space, steps = List<Retune>()
  cleared.reserve(arc, channel)
  while not cleared.blockers(arc, channel).is_empty() {
    // Each chain fills gaps that the last estimates counted on.
    (costs, spent) = estimate_costs(cleared)
    effort_left -= spent
    blockers = cleared.blockers(arc, channel)
    hardest = blockers.max_by(path => costs[path]) else panic("nothing is in the way")
    if costs[hardest] == stuck { return none }

    share = min(effort_left, effort_per_lightpath)
    var search = Search {
      space: cleared,
      max_channels_used: space.channels_used(),
      costs,
      effort_left: share,
    }

    search.costs[hardest] = stuck  // It can't be moved to make way for itself.
    found = search.deepen(hardest, space.layout.arcs[hardest], to_beat - steps.size - blockers.size)
    effort_left -= share - search.effort_left
    steps.append(try found)
    cleared = search.space
  }

  shortcut.needed_steps(space, steps, arc)
}

// By lightpath, how many retunes it would take to move it if no retune affected another. Also
// returns the effort that this took.
fn estimate_costs(space: Workspace) -> (List<Int>, Int) {
  var costs = space.layout.arcs.map(_ => stuck), to_visit = Set<Channel>(), effort = 0
  var by_arc = Map<u64, List<Size>>()  // Lightpaths with the same arc cost the same.
  for path, arc in space.layout.arcs { by_arc.get_or_insert(arc, []).push(path) }
  for channel in 1..=space.layout.channels { to_visit.add(channel) }
  while not to_visit.is_empty() {
    for channel in replace(edit to_visit, Set()) {
      for arc, paths in by_arc {
        if costs[paths[0]] == 1 { continue }
        effort += 1 + space.layout.holders_of(channel).size
        cost = 1 + cost_to_clear(space, costs, arc, channel)
        if cost >= costs[paths[0]] { continue }
        for path in paths {
          costs[path] = cost
          to_visit.add(space.layout.channel_of[path])
        }
      }
    }
  }

  (costs, effort + costs.size)
}

fn cost_to_clear(space: Workspace, costs: [Int], arc: u64, channel: Channel) -> Int {
  if space.is_reserved(arc, channel) { return stuck }
  space.layout.holders_of(channel)
    .sum(holder => if space.layout.arcs[holder] & arc != 0 { costs[holder] } else { 0 })
}

// A channel that's being cleared along an arc, for a lightpath that's lit, or else the wanted one.
data Goal { path: Size?, arc: u64, channel: Channel }

// A method that returns true has met every goal. One that returns false has undone its retunes.
type Search {
  space: Workspace,
  max_channels_used: Int,
  costs: List<Int>,
  effort_left: Int,
  goals: List<Goal> = [],  // Each is for a lightpath that's in the way of the one before.
  steps: List<Retune> = [],
  was_cut_short: Bool = false,  // whether a larger allowance would have let it try more
}

// Clears a channel along the arc in fewer than `to_beat` retunes, and then moves any `path` there.
// Tries the chains that look shortest first.
fn Search.deepen(edit self, path: Size?, arc: u64, to_beat: Int) -> List<Retune>? {
  least = if path is none { 1 } else { 0 }  // A wanted lightpath is known to have no free channel.
  for allowance in least..to_beat {
    @was_cut_short = false
    if @try_each_channel(path, arc, allowance) { return @steps }
    if not @was_cut_short or @effort_left < 0 { break }
  }

  none
}

// Tries each channel that looks as if it could be cleared in `allowance` retunes.
fn Search.try_each_channel(edit self, path: Size?, arc: u64, allowance: Int) -> Bool {
  @effort_left -= @costs.size + @space.layout.channels
  for channel in 1..=@space.layout.channels {
    if @effort_left < 0 { return false }
    cost = cost_to_clear(@space, @costs, arc, channel)
    if cost > allowance {
      if cost < stuck { @was_cut_short = true }
      continue
    }

    @push_goal(Goal { path, arc, channel })

    // allow(may-not-terminate): each goal is for a retune, which comes out of the allowance.
    if @meet_goals(spare: allowance - cost) { return true }
    _ = @pop_goal()
  }

  false
}

// Meets the goals from last to first, in at most `spare` more retunes than they were estimated at.
fn Search.meet_goals(edit self, spare: Int) -> Bool {
  goal = @goals.last() else return @is_on_few_enough_channels()
  if @space.blockers(goal.arc, goal.channel).max_by(path => @costs[path]) is some(hardest) {
    cost = replace(edit @costs[hardest], stuck)  // It can't be moved to make way for itself.
    is_found = @try_each_channel(hardest, @space.layout.arcs[hardest], allowance: spare + cost - 1)
    @costs[hardest] = cost
    return is_found
  }

  path = goal.path else return @is_on_few_enough_channels()
  met = @pop_goal()
  step = @space.retune(path, met.channel)
  @steps.push(step)
  if @meet_goals(spare) { return true }

  _ = @steps.pop()
  _ = @space.retune(path, step.release)
  @push_goal(met)
  false
}

fn Search.is_on_few_enough_channels(self) -> Bool { @space.channels_used() <= @max_channels_used }

fn Search.push_goal(edit self, goal: Goal) {
  @space.reserve(goal.arc, goal.channel)
  @goals.push(goal)
}

fn Search.pop_goal(edit self) -> Goal {
  goal = @goals.pop() else panic("there's no goal")
  @space.release(goal.arc, goal.channel)
  goal
}
