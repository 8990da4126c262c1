// Searches for a short chain of retunes that clears a channel along an arc. Each lightpath in the
// way needs a channel of its own cleared first, and so on.
import ./occupancy { Channel }
import ./ring { Retune }
import ./workspace { Workspace }

// A search gives up after looking at this many lightpaths and channels, which takes about 15 ms.
// It isn't timed, so that a ring always gets the same plan.
pub const usual_effort = 5_000_000

// No chain this long is tried, which keeps the search's recursion shallow.
const too_many_retunes = 1000

// The cost of moving a lightpath that can't be moved.
const stuck = 1_000_000

// Returns fewer than `to_beat` retunes that clear a channel, and that leave the layout on at most
// `max_channels_used`.
pub fn find(
  space: Workspace,
  arc: u64,
  max_channels_used: Int,
  to_beat: Int?,
  effort: Int,
) -> List<Retune>? {
  estimates = estimate_costs(space)
  likely =
    deepen(Search { space, max_channels_used, costs: estimates, effort_left: effort }, arc, to_beat)

  // The estimates lead quickly to long chains, but miss that one retune may serve twice. Counting
  // just one retune for each lightpath in the way is slower, and may find a shorter chain.
  at_least = estimates.map(cost => if cost == stuck { stuck } else { 1 })
  deepen(
    Search { space, max_channels_used, costs: at_least, effort_left: effort },
    arc,
    likely?.size else to_beat,
  ) else likely
}

// Tries the chains that look shortest first.
fn deepen(take search: Search, arc: u64, to_beat: Int?) -> List<Retune>? {
  for allowance in 1..(to_beat else too_many_retunes) {
    search.was_cut_short = false
    if search.try_each_channel(none, arc, allowance) { return search.steps }
    if not search.was_cut_short or search.effort_left < 0 { break }
  }

  none
}

// By lightpath, how many retunes it would take to move it if no retune affected another.
fn estimate_costs(space: Workspace) -> List<Int> {
  var costs = space.layout.arcs.map(_ => stuck), to_visit = Set<Channel>()
  for channel in 1..=space.layout.channels { to_visit.add(channel) }
  while not to_visit.is_empty() {
    for channel in replace(edit to_visit, Set()) {
      for path, arc in space.layout.arcs {
        if costs[path] == 1 { continue }
        cost = 1 + cost_to_clear(space, costs, arc, channel)
        if cost < costs[path] {
          costs[path] = cost
          to_visit.add(space.layout.channel_of[path])
        }
      }
    }
  }

  costs
}

fn cost_to_clear(space: Workspace, costs: [Int], arc: u64, channel: Channel) -> Int {
  if space.is_reserved(arc, channel) { return stuck }
  space.layout.holders_of(channel)
    .sum(holder => if space.layout.arcs[holder] & arc != 0 { costs[holder] } else { 0 })
}

// A channel that's being cleared along an arc, for a lightpath that's lit, or else the wanted one.
data Goal { path: Size?, arc: u64, channel: Channel }

// A method that returns true has cleared a channel for the wanted lightpath. One that returns false
// has undone its retunes.
type Search {
  space: Workspace,
  max_channels_used: Int,
  costs: List<Int>,
  effort_left: Int,
  goals: List<Goal> = [],  // Each is for a lightpath that's in the way of the one before.
  steps: List<Retune> = [],
  was_cut_short: Bool = false,  // whether a larger allowance would have let it try more
}

// Tries each channel that looks as if it could be cleared in `allowance` retunes.
fn Search.try_each_channel(edit self, path: Size?, arc: u64, allowance: Int) -> Bool {
  @effort_left -= @costs.size + @space.layout.channels
  for channel in 1..=@space.layout.channels {
    if @effort_left < 0 { return false }
    cost = cost_to_clear(@space, @costs, arc, channel)
    if cost > allowance {
      if cost < stuck { @was_cut_short = true }
      continue
    }

    @push_goal(Goal { path, arc, channel })

    // allow(may-not-terminate): each goal is for a retune, which comes out of the allowance.
    if @meet_goals(spare: allowance - cost) { return true }
    _ = @pop_goal()
  }

  false
}

// Meets the goals from last to first, in at most `spare` more retunes than they were estimated at.
fn Search.meet_goals(edit self, spare: Int) -> Bool {
  goal = @goals.last() else panic("there's no goal")
  if @space.blockers(goal.arc, goal.channel).max_by(path => @costs[path]) is some(hardest) {
    cost = replace(edit @costs[hardest], stuck)  // It can't be moved to make way for itself.
    is_found = @try_each_channel(hardest, @space.layout.arcs[hardest], allowance: spare + cost - 1)
    @costs[hardest] = cost
    return is_found
  }

  path = goal.path else return @space.channels_used() <= @max_channels_used
  met = @pop_goal()
  step = @space.retune(path, met.channel)
  @steps.push(step)
  if @meet_goals(spare) { return true }

  _ = @steps.pop()
  _ = @space.retune(path, step.release)
  @push_goal(met)
  false
}

fn Search.push_goal(edit self, goal: Goal) {
  @space.reserve(goal.arc, goal.channel)
  @goals.push(goal)
}

fn Search.pop_goal(edit self) -> Goal {
  goal = @goals.pop() else panic("there's no goal")
  @space.release(goal.arc, goal.channel)
  goal
}
