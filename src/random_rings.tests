// Rings that are drawn at random. A seed always gives the same one.
import random
import /test/sample_rings { fixing, path, want }
import ./model { Fiber }
import ./occupancy { Channel, Lightpath, Node, NodeCount, Occupancy }

// Returns a ring that has fragmented: each of `tries` random lightpaths gets a random channel, and
// is left out if that's taken. No arc is longer than `longest` links.
pub fn fragmented(
  seed: Int,
  nodes: NodeCount,
  channels: Channel,
  tries: Int,
  longest: Int,
) -> Occupancy {
  var rng = random.new(seed), fiber = Fiber(nodes), lightpaths = List<Lightpath>()
  for i in 0..tries {
    first = rng.between(1, nodes)
    end = (first - 1 + rng.between(1, min(longest, nodes - 1))) % nodes + 1
    channel = rng.between(1, channels)
    lightpath = if rng.chance(0.5) {
      path("p{i}", first, end, channel)
    } else {
      path("p{i}", end, first, channel, :counterclockwise)
    }

    if fiber.light(lightpath, channel) { lightpaths.push(lightpath) }
  }

  Occupancy { nodes, channels, lightpaths }
}

// Returns a ring that has aged: each of `tries` lightpaths of this many links starts at a random
// node, and gets any channel that's free there.
pub fn aged(seed: Int, nodes: NodeCount, channels: Channel, tries: Int, links: Int) -> Occupancy {
  var rng = random.new(seed), fiber = Fiber(nodes), lightpaths = List<Lightpath>()
  var order = List.filled_by(channels, i => Channel(i + 1))
  for i in 0..tries {
    first = rng.between(1, nodes)
    var lightpath = path("p{i}", first, (first - 1 + links) % nodes + 1, 1)
    rng.shuffle(edit order)
    lightpath.channel =
      order.first_where(channel => fiber.is_free(lightpath, channel)) else continue
    expect fiber.light(lightpath, lightpath.channel)
    lightpaths.push(lightpath)
  }

  Occupancy { nodes, channels, lightpaths }
}

// Returns a ring that's lit all the way round on every channel, except that each lightpath on
// channel 1 has a gap that just fits it on another.
pub fn full_but_for_gaps(seed: Int, nodes: NodeCount, channels: Channel) -> Occupancy {
  var rng = random.new(seed), lightpaths = List<Lightpath>()
  lodgers = tiling(edit rng, nodes, from: 1, to: 1)
  for (from, to) in lodgers { lightpaths.push(path("p{lightpaths.size}", from, to, 1)) }
  for channel in 2..=channels {
    start = rng.between(1, nodes)
    (gap_from, gap_to) = lodgers.get(channel - 2) else (start, start)
    for (from, to) in tiling(edit rng, nodes, from: gap_to, to: gap_from) {
      lightpaths.push(path("p{lightpaths.size}", from, to, channel))
    }
  }

  Occupancy { nodes, channels, lightpaths }
}

// Returns a ring that's lit all the way round on every channel, in arcs of at most `longest` links,
// except that each of those is left dark by this chance.
pub fn nearly_full(
  seed: Int,
  nodes: NodeCount,
  channels: Channel,
  longest: Int,
  dark: F64,
) -> Occupancy {
  var rng = random.new(seed), lightpaths = List<Lightpath>()
  for channel in 1..=channels {
    start = rng.below(nodes)
    var at = start
    while at < start + nodes {
      end = min(at + rng.between(1, longest), start + nodes)
      if not rng.chance(dark) {
        lightpaths.push(path("p{lightpaths.size}", at % nodes + 1, end % nodes + 1, channel))
      }

      at = end
    }
  }

  Occupancy { nodes, channels, lightpaths }
}

// Cuts the way clockwise between two nodes, or all the way round, into random arcs.
fn tiling(edit rng: random.Rng, nodes: NodeCount, from: Node, to: Node) -> List<(Node, Node)> {
  var arcs = List<(Node, Node)>(), at = from
  while arcs.is_empty() or at != to {
    left = if at == to { nodes - 1 } else { (to - at).floor_mod(nodes) }
    next = (at - 1 + rng.between(1, left)) % nodes + 1
    arcs.push((at, next))
    at = next
  }

  arcs
}

// Returns the ring with this many of its lightpaths fixed at random, or all if it has fewer.
pub fn fixing_some(posted: Occupancy, seed: Int, count: Size) -> Occupancy {
  var rng = random.new(seed), ids = posted.lightpaths.map(lightpath => lightpath.id[..])
  rng.shuffle(edit ids)
  fixing(posted, ids.first_items(count))
}

// Returns the ring, wanting this many random lightpaths, each of at most `longest` links.
pub fn wanting(posted: Occupancy, seed: Int, count: Int, longest: Int) -> Occupancy {
  var rng = random.new(seed)
  wanted = List.filled_by(count, i => {
    first = rng.between(1, posted.nodes)
    end = (first - 1 + rng.between(1, min(longest, posted.nodes - 1))) % posted.nodes + 1
    if rng.chance(0.5) {
      want("w{i}", first, end)
    } else {
      want("w{i}", end, first, :counterclockwise)
    }
  })

  Occupancy { ..posted, wanted }
}
