// Works out where lightpaths could go, without asking how they'd get there.
import random { Rng }
import ./layout { Layout }
import ./occupancy { Channel }
import ./retune { Retune }

// After this many moves, a channel is taken to be one that can't be emptied.
pub const usual_moves = 5000

// Returns the layout with `top`'s movable lightpaths moved below it, if it finds a way, and how
// many moves it tried. It always finds one if `channels_to_fill` has an empty channel.
//
// Each homeless lightpath takes the channel where it's least in the way, and evicts what's there. A
// lightpath costs more to evict each time, which keeps the search from going in circles.
pub fn vacate(
  layout: Layout,
  top: Channel,
  max_channels_used: Int,
  max_moves: Int,
  edit rng: Rng,
) -> (Layout?, Int) {
  (movable, open) = (layout.movable_on(top), channels_to_fill(layout, top, max_channels_used))
  var full_links = u64.max_value()
  for channel in open { full_links &= layout.links_lit(channel) }
  if movable.any(path => layout.arcs[path] & full_links != 0) { return (none, 0) }

  var packed = copy layout, costs = List.filled(layout.arcs.size, 1), homeless = Deque<Size>()
  for path in movable.sorted_by(path => -layout.arcs[path].count_ones()) {
    packed.lift(path)
    homeless.push_back(path)
  }

  for moves in 0..max_moves {
    path = homeless.pop_front() else return (packed, moves)
    channel = cheapest_channel(packed, path, open, costs, edit rng) else return (none, moves)
    for evicted in packed.blockers(layout.arcs[path], channel) {
      packed.lift(evicted)
      costs[evicted] += 1
      homeless.push_back(evicted)
    }

    packed.place(path, channel)
  }

  (none, max_moves)
}

// Those in use below `top`, and the lowest empty one, which takes its place. If a fixed lightpath
// keeps `top` in use, that would be one channel more, so it's left out unless there's one to spare.
fn channels_to_fill(layout: Layout, top: Channel, max_channels_used: Int) -> List<Channel> {
  var open = List<Channel>()
  var may_take_empty = not layout.has_fixed(top) or layout.channels_used() < max_channels_used
  for channel in 1..top {
    if layout.is_empty(channel) {
      if not may_take_empty { continue }
      may_take_empty = false
    }

    open.push(channel)
  }

  open
}

// The lowest channel that's free, or else any of those whose blockers are movable, and cost least
// to evict.
fn cheapest_channel(
  layout: Layout,
  path: Size,
  open: [Channel],
  costs: [Int],
  edit rng: Rng,
) -> Channel? {
  if open.first_where(channel => layout.is_free(path, channel)) is some(free) { return free }
  var cheapest = List<Channel>(), least = Int.max_value()
  for channel in open {
    if layout.is_barred(path, channel) { continue }
    cost = layout.holders_of(channel)
      .sum(other => if layout.overlap(path, other) { costs[other] } else { 0 })
    if cost < least { cheapest.clear() }
    least = min(least, cost)
    if cost == least { cheapest.push(channel) }
  }

  rng.choice(cheapest)
}

// Returns retunes that empty some channel, by moving each of its lightpaths straight to another
// that's in use, and no higher than the highest movable lightpath. Those lightpaths share no link,
// so they're never in each other's way.
pub fn drain_a_channel(layout: Layout) -> List<Retune>? {
  var used = List<Channel>()
  top = try layout.top_movable()
  for channel in 1..=top {
    if not layout.is_empty(channel) { used.push(channel) }
  }

  for channel in reverse used {
    if layout.has_fixed(channel) { continue }
    holders = layout.holders_of(channel)
    steps = holders.filter_map(path => {
      light = try used.first_where(other => layout.is_free(path, other))
      Retune { path, light, release: channel }
    })

    if steps.size == holders.size { return steps }
  }

  none
}

// Moves each movable lightpath to the lowest channel that it may fill and that's free on its arc,
// and returns those retunes.
pub fn settle(edit layout: Layout, max_channels_used: Int) -> List<Retune> {
  var steps = List<Retune>()
  for channel in 2..=layout.channels {
    open = channels_to_fill(layout, channel, max_channels_used)
    for path in layout.movable_on(channel) {
      if open.first_where(lower => layout.is_free(path, lower)) is some(free) {
        steps.push(layout.retune(path, free))
      }
    }
  }

  steps
}
