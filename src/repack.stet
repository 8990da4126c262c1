// Works out where lightpaths could go, without asking how they'd get there.
import random { Rng }
import ./layout { Layout }
import ./occupancy { Channel }
import ./ring { Retune }

// After this many moves, a channel is taken to be one that can't be emptied.
const max_moves = 5000

// Returns the layout with everything moved below `top`, and how many moves that took. It always
// succeeds if a lower channel is empty, and never adds to the number of channels in use.
//
// Each homeless lightpath takes the channel where it's least in the way, and evicts what's there. A
// lightpath costs more to evict each time, which keeps the search from going in circles.
pub fn empty_channel(layout: Layout, top: Channel, edit rng: Rng) -> (Layout, Int)? {
  var packed = copy layout, costs = List.filled(layout.arcs.size, 1), homeless = Deque<Size>()
  for path in layout.holders_of(top).sorted_by(path => -layout.arcs[path].count_ones()) {
    packed.lift(path)
    homeless.push_back(path)
  }

  open = channels_to_fill(layout, top)
  for moves in 0..max_moves {
    path = homeless.pop_front() else return (packed, moves)
    channel = try cheapest_channel(packed, path, open, costs, edit rng)
    for evicted in packed.blockers(path, channel) {
      packed.lift(evicted)
      costs[evicted] += 1
      homeless.push_back(evicted)
    }

    packed.place(path, channel)
  }

  none
}

// Those in use below `top`, and the lowest empty one, which takes its place.
fn channels_to_fill(layout: Layout, top: Channel) -> List<Channel> {
  var open = List<Channel>(), has_empty = false
  for channel in 1..top {
    if layout.is_empty(channel) and has_empty { continue }
    has_empty = has_empty or layout.is_empty(channel)
    open.push(channel)
  }

  open
}

// The lowest channel that's free, or else any of those whose blockers cost least to evict.
fn cheapest_channel(
  layout: Layout,
  path: Size,
  open: [Channel],
  costs: [Int],
  edit rng: Rng,
) -> Channel? {
  if open.first_where(channel => layout.is_free(path, channel)) is some(free) { return free }
  var cheapest = List<Channel>(), least = Int.max_value()
  for channel in open {
    cost = layout.holders_of(channel)
      .sum(other => if layout.overlap(path, other) { costs[other] } else { 0 })
    if cost < least { cheapest.clear() }
    least = min(least, cost)
    if cost == least { cheapest.push(channel) }
  }

  rng.choice(cheapest)
}

// Returns retunes that empty some channel, by moving each of its lightpaths straight to another
// that's in use. Those lightpaths share no link, so they're never in each other's way.
pub fn drain_a_channel(layout: Layout) -> List<Retune>? {
  var used = List<Channel>()
  for channel in 1..=layout.channels {
    if not layout.is_empty(channel) { used.push(channel) }
  }

  for channel in reverse used {
    holders = layout.holders_of(channel)
    steps = holders.filter_map(path => {
      light = try used.first_where(other => layout.is_free(path, other))
      Retune { path, light, release: channel }
    })

    if steps.size == holders.size { return steps }
  }

  none
}

// Moves each lightpath to the lowest channel that's free on its arc, and returns those retunes.
// Call it only when no channel below the highest is empty, or it may spread the ring over more of
// them.
pub fn settle(edit layout: Layout) -> List<Retune> {
  var steps = List<Retune>()
  for channel in 2..=layout.channels {
    for path in copy layout.holders_of(channel) {
      for lower in 1..channel {
        if layout.is_free(path, lower) {
          steps.push(layout.retune(path, lower))
          break
        }
      }
    }
  }

  steps
}
