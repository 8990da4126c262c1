// Clears a channel along an arc by moving one lightpath after another out of the way.
//
// Where many are in the way, `chain.find` can spend all its effort on one channel, trying every way
// to move some of them when it's another that can't go. This never goes back on a lightpath that it
// has moved, so it gets to the other channels.
import ./chain
import ./estimates { cost_to_clear, estimate_costs, impossible }
import ./occupancy { Channel }
import ./retune { Retune }
import ./shortcut
import ./workspace { Workspace }

// This search is many small ones, so it gets this many times a chain search's effort.
const effort_factor = 8

// Returns fewer than `to_beat` retunes that clear a channel, and that use no channel that's empty.
pub fn find(take space: Workspace, arc: u64, to_beat: Int?, effort: Int) -> List<Retune>? {
  space.reserve_empty_channels()
  (costs, _) = estimate_costs(space)
  channels = List.filled_by(space.layout.channels, i => Channel(i + 1))
  var best: List<Retune>? = none, effort_left = effort * effort_factor
  for channel in channels.sorted_by(each => cost_to_clear(space, costs, arc, each)) {
    limit = best?.size else to_beat else chain.too_many_retunes
    if cost_to_clear(space, costs, arc, channel) >= limit or effort_left <= 0 { break }
    best = clear(space, arc, channel, limit, edit effort_left) else best
  }

  best
}

// Moves each lightpath that's in the way by its own shortest chain, starting with the hardest.
fn clear(
  space: Workspace,
  arc: u64,
  channel: Channel,
  to_beat: Int,
  edit effort_left: Int,
) -> List<Retune>? {
  var cleared = copy space, steps = List<Retune>()
  cleared.reserve(arc, channel)
  while not cleared.layout.blockers(arc, channel).is_empty() {
    // Each chain fills gaps that the last estimates counted on.
    (costs, spent) = estimate_costs(cleared)
    effort_left -= spent
    blockers = cleared.layout.blockers(arc, channel)
    hardest = blockers.max_by(path => costs[path]) else panic("nothing is in the way")
    if costs[hardest] == impossible { return none }

    limit = to_beat - steps.size - blockers.size
    (retunes, after) =
      try chain.move_aside(cleared, hardest, costs, space.channels_used(), limit, edit effort_left)
    steps.append(retunes)
    cleared = after
  }

  shortcut.needed_steps(space, steps, arc)
}
