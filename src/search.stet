// Finds the retunes that pack a ring, a round at a time. No round ends on more channels than the
// plan started on, so a plan is whole after each, and the next depends only on that number and the
// ring as it's been left.
import random { Rng }
import ./layout { Layout }
import ./occupancy { Channel }
import ./plan { Plan }
import ./repack
import ./ring { Retune, Ring }
import ./sequence { sequence }

// A round looks this many moves ahead, which takes about a second a try on the largest ring.
// Looking further makes for fewer retunes, but holds a worker for longer.
const moves_per_round = 30_000

// How often a round starts afresh, if hitless retunes can't reach any of the packings that it
// found.
const tries = 4

// Returns the plan with its next round of retunes, or none if the search is over. It ends because
// each round vacates a channel and changes none above it, or frees one for the next round to move
// the highest movable lightpaths to, or only moves lightpaths down.
pub fn advance(plan: Plan, lookahead: Int = moves_per_round) -> Plan? {
  round = next_round(plan.end, plan.start.channels_used(), lookahead)
  if round.is_empty() { return none }
  plan.followed_by(round) catch refusal { panic("the search proposed a round that's {refusal}") }
}

fn next_round(ring: Ring, max_channels_used: Int, lookahead: Int) -> List<Retune> {
  layout = Layout(ring)
  var rng = random.new(0)  // The seed is fixed, so that a ring always gets the same plan.
  for _ in 0..tries {
    goals = tighter_packings(copy layout, max_channels_used, lookahead, edit rng)
    if goals.is_empty() { break }

    // Going straight to the tightest saves retuning a lightpath once for each packing on the way.
    var reach = goals.size
    while reach > 0 {
      if sequence(copy layout, goals[reach - 1]) is some(steps) { return steps }
      reach /= 2
    }
  }

  // The highest channel is stuck, but if another can be emptied, the next round moves it there.
  if repack.drain_a_channel(layout) is some(steps) { return steps }

  var settled = layout
  repack.settle(edit settled, max_channels_used)
}

// Returns packings, as a channel for each lightpath. Each is tighter than the last, and there are
// none unless a channel can be vacated.
fn tighter_packings(
  take layout: Layout,
  max_channels_used: Int,
  lookahead: Int,
  edit rng: Rng,
) -> List<List<Channel>> {
  var packings = List<List<Channel>>(), moves = 0, next = layout.top_movable()
  while next is some(top) {
    (vacated, moves_tried) = repack.vacate(layout, top, max_channels_used, edit rng)

    // A channel that's stuck ends the packing, unless it would stay in use anyway.
    if take vacated is some(tighter) {
      layout = tighter
      packings.push(layout.channel_of)
    } else if not layout.has_fixed(top) {
      break
    }

    moves += moves_tried
    if moves >= lookahead { return packings }
    next = layout.top_movable(under: top)
  }

  if packings.is_empty() { return packings }
  _ = repack.settle(edit layout, max_channels_used)
  packings.push(layout.channel_of)
  packings
}
