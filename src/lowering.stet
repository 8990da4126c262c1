// Finds retunes that vacate the highest channel that a movable lightpath is on. It looks for a
// tighter packing, and then for hitless retunes that reach it.
//
// Both searches here return none if they find no way, and only then add the moves that they tried
// to `moves_lost`.
import random { Rng }
import ./layout { Layout }
import ./occupancy { Channel }
import ./repack
import ./retune { Retune }
import ./sequence { sequence }

// How often a search starts afresh, if hitless retunes can't reach any of the packings that it
// found.
const tries = 4

// Vacates just that channel, and gives up on a packing after `max_moves`.
pub fn vacate_top(
  layout: Layout,
  max_channels_used: Int,
  max_moves: Int,
  edit moves_lost: Int,
) -> List<Retune>? {
  top = try layout.top_movable()
  reach_a_packing(layout, edit moves_lost, rng => {
    (vacated, moves) = repack.vacate(layout, top, max_channels_used, max_moves, edit rng)
    Packings { goals: if vacated is some(packed) { [packed.channel_of] } else { [] }, moves }
  })
}

// Vacates that channel, and as many below it as it can within about `lookahead` moves.
pub fn pack_ahead(
  layout: Layout,
  max_channels_used: Int,
  lookahead: Int,
  edit moves_lost: Int,
) -> List<Retune>? {
  reach_a_packing(
    layout,
    edit moves_lost,
    rng => tighter_packings(copy layout, max_channels_used, lookahead, edit rng),
  )
}

type Packings {
  // Each has a channel for each lightpath, and is tighter than the last.
  goals: List<List<Channel>>,
  moves: Int,  // that were tried in finding them
}

fn reach_a_packing(
  layout: Layout,
  edit moves_lost: Int,
  find_packings: fn(edit Rng) -> Packings,
) -> List<Retune>? {
  var rng = random.new(0)  // The seed never varies, so that a ring always gets the same plan.
  var moves_tried = 0
  for _ in 0..tries {
    Packings { goals, moves } = find_packings(edit rng)
    moves_tried += moves
    if goals.is_empty() { break }

    // Going straight to the tightest saves retuning a lightpath once for each packing on the way.
    var reach = goals.size
    while reach > 0 {
      if sequence(copy layout, goals[reach - 1]) is some(steps) { return steps }
      reach /= 2
    }
  }

  moves_lost += moves_tried
  none
}

// There are none unless the highest movable lightpaths' channel can be vacated.
fn tighter_packings(
  take layout: Layout,
  max_channels_used: Int,
  lookahead: Int,
  edit rng: Rng,
) -> Packings {
  var found = Packings { goals: [], moves: 0 }
  while layout.top_movable() is some(top) {
    (vacated, moves) = repack.vacate(layout, top, max_channels_used, repack.usual_moves, edit rng)
    found.moves += moves
    layout = take vacated else break
    found.goals.push(layout.channel_of)
    if found.moves >= lookahead { return found }
  }

  if not found.goals.is_empty() {
    _ = repack.settle(edit layout, max_channels_used)
    found.goals.push(layout.channel_of)
  }

  found
}
