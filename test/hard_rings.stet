// Large rings that are rare among random ones, and hard for the searches.
//
// They were picked out of thousands by seed, in Python, so only its generator draws them again.
// Another would give ordinary rings, and README.md's longest plan and the saved jobs in
// plans_without_greedy_search/ are for just these.
import /src/occupancy { Channel, Lightpath, NewLightpath, Node, Occupancy }
import ./sample_rings { under_stuck_pairs }
import ./twister { Twister }

// Returns a random channel that's free on these links, and marks it as lit there.
fn take_channel(edit rng: Twister, edit lit: List<u64>, links: u64) -> Channel? {
  var free = List<Channel>()
  for channel in 1..lit.size {
    if lit[channel] & links == 0 { free.push(channel) }
  }

  if free.is_empty() { return none }
  channel = free[rng.below(free.size)]
  lit[channel] |= links
  channel
}

fn links_from(first: Node, count: Int, nodes: Int) -> u64 {
  var links: u64 = 0
  for i in 0..count { links |= u64(1) << ((first - 1 + i) % nodes) }
  links
}

// A ring of two-link lightpaths that wants one halfway round, so that many are in the way on every
// channel. With some seeds, such as 28, the chain search finds no way and the greedy one has to.
pub fn aged_ring(seed: u32) -> Occupancy {
  var rng = Twister(seed), lit = List.filled(97, u64(0)), lightpaths = List<Lightpath>()
  for _ in 0..1300 {
    from = 1 + rng.below(32)
    channel = take_channel(edit rng, edit lit, links_from(from, 2, nodes: 32)) else continue
    (id, to) = ("p{lightpaths.size}", (from + 1) % 32 + 1)
    lightpaths.push(Lightpath { id, from, to, direction: :clockwise, channel })
  }

  x = NewLightpath { id: "x", from: 1, to: 17, direction: :clockwise }
  Occupancy { nodes: 32, channels: 96, lightpaths, wanted: [x] }
}

// A ring with a lightpath fixed on each channel that's in use, and stuck ones on the highest six.
// The default seed gives the longest plan for its size that has been found.
pub fn heavily_fixed_ring(seed: u32 = 18098179) -> Occupancy {
  var rng = Twister(seed), lit = List.filled(507, u64(0)), lightpaths = List<Lightpath>()
  var shortest = Map<Channel, (Int, Size)>()  // Link 1 doesn't count toward a lightpath's length.
  for count in [4, 24, 701, 2] { _ = rng.below(count) }  // These draws once chose the ring's shape.
  for _ in 0..1225 {
    (first, size, is_clockwise) = (1 + rng.below(48), 1 + rng.below(25), rng.toss())
    (end, links) = ((first + size - 1) % 48 + 1, links_from(first, size, nodes: 48))
    channel = take_channel(edit rng, edit lit, links) else continue
    entry = (if links == 1 { 99 } else { Int((links >> 1).count_ones()) }, lightpaths.size)
    if entry <= (shortest.get(channel) else entry) { shortest[channel] = entry }
    id = "p{lightpaths.size.zero_pad(4)}"
    lightpaths.push(
      if is_clockwise {
        Lightpath { id, from: first, to: end, direction: :clockwise, channel }
      } else {
        Lightpath { id, from: end, to: first, direction: :counterclockwise, channel }
      }
    )
  }

  for _, (_, path) in shortest { lightpaths[path].fixed = true }
  var ring = under_stuck_pairs(Occupancy { nodes: 48, channels: 506, lightpaths }, count: 6)
  for edit path in ring.lightpaths { path.id = path.id.pad_end(64, 'x') }
  ring
}
