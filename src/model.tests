// A slow model of a ring, written from the specification's words. It calls none of the program's
// code.
import random
import ./occupancy {
  Channel, Direction, Lightpath, NewLightpath, NewLightpaths, Node, NodeCount, Occupancy,
}

pub fn path(
  id: Str,
  from: Node,
  to: Node,
  channel: Channel,
  direction: Direction = :clockwise,
) -> Lightpath {
  Lightpath { id, from, to, direction, channel }
}

pub fn want(id: Str, from: Node, to: Node, direction: Direction = :clockwise) -> NewLightpath {
  NewLightpath { id, from, to, direction }
}

// Returns the ring with just these of its lightpaths fixed.
pub fn fixing(posted: Occupancy, ids: [Str]) -> Occupancy {
  var marked = copy posted
  for edit lightpath in marked.lightpaths { lightpath.fixed = ids.has(lightpath.id) }
  marked
}

// Returns the ring with this many of its lightpaths fixed at random, or all if it has fewer.
pub fn fixing_some(posted: Occupancy, seed: Int, count: Size) -> Occupancy {
  var rng = random.new(seed), ids = posted.lightpaths.map(lightpath => lightpath.id[..])
  rng.shuffle(edit ids)
  fixing(posted, ids.first_items(count))
}

// A ring on which 1 to 3 has no channel free until "b" moves down.
pub fn ring_s(wanted: NewLightpaths?) -> Occupancy {
  lightpaths = [path("a", 4, 2, 1), path("b", 2, 3, 2), path("c", 4, 1, 2)]
  Occupancy { nodes: 4, channels: 2, lightpaths, wanted }
}

// A ring on which "x" can come down to channel 1 once "a" has moved up to 2.
pub fn ring_c() -> Occupancy {
  lightpaths = [
    path("a", 1, 3, 1),
    path("b", 4, 6, 2),
    path("g", 6, 1, 3),
    path("h", 6, 1, 1),
    path("x", 2, 5, 3),
  ]
  fixing(Occupancy { nodes: 6, channels: 3, lightpaths }, ["b", "g", "h"])
}

// Returns the ring with this many more channels. Each has a fixed lightpath on link 1, and a
// movable one on all the others.
pub fn under_stuck_pairs(posted: Occupancy, count: Int) -> Occupancy {
  var taller = Occupancy { ..posted, channels: posted.channels + count }
  for channel in posted.channels + 1..=taller.channels {
    taller.lightpaths.push(Lightpath { ..path("f{channel}", 1, 2, channel), fixed: true })
    taller.lightpaths.push(path("m{channel}", 2, 1, channel))
  }

  taller
}

// Walks from one endpoint to the other, and lists the links on the way.
pub fn links_of(nodes: Int, lightpath: Lightpath) -> List<Int> {
  var links = List<Int>(), at: Int = lightpath.from
  while at != lightpath.to {
    if lightpath.direction is :clockwise {
      links.push(at)
      at = if at == nodes { 1 } else { at + 1 }
    } else {
      at = if at == 1 { nodes } else { at - 1 }
      links.push(at)
    }
  }

  links
}

// Which channels are lit on which links.
pub type Fiber { pub readonly nodes: Int, lit: Set<(Int, Int)> = Set() }

pub fn Fiber.new(nodes: Int) -> Fiber { Fiber { nodes } }

pub fn Fiber.is_free(self, lightpath: Lightpath, channel: Int) -> Bool {
  links_of(@nodes, lightpath).all(link => not @lit.has((link, channel)))
}

pub fn Fiber.channels_lit_on(self, link: Int) -> Int { @lit.count(each => each.0 == link) }

// Returns false if the channel is already lit on part of the arc.
pub fn Fiber.light(edit self, lightpath: Lightpath, channel: Int) -> Bool {
  if not @is_free(lightpath, channel) { return false }
  for link in links_of(@nodes, lightpath) { @lit.add((link, channel)) }
  true
}

// Carries out one retune, and fails the test if it would drop traffic or its lightpath is fixed.
pub fn Fiber.retune(edit self, edit lightpath: Lightpath, light: Channel, release: Int) {
  expect release == lightpath.channel and not lightpath.fixed
  expect @light(lightpath, light)
  for link in links_of(@nodes, lightpath) { _ = @lit.swap_remove((link, release)) }
  lightpath.channel = light
}

// Carries out a plan, whose steps are a lightpath's id, the channel to light and the one to
// release. Fails the test unless it's hitless and, if it's complete, packs the ring. Returns how
// many channels it ends on.
pub fn carry_out(
  posted: Occupancy,
  steps: [(Text, Channel, Channel)],
  is_complete: Bool = true,
) -> Int {
  var fiber = Fiber(posted.nodes), by_id = Map.of(posted.lightpaths, each => (each.id, each))
  for lightpath in posted.lightpaths { expect fiber.light(lightpath, lightpath.channel) }
  for (id, light, release) in steps {
    expect light <= posted.channels
    edit lightpath = by_id.get(id) else panic("the plan names a lightpath that wasn't posted")
    fiber.retune(edit lightpath, light, release)
  }

  by_channel = by_id.values().group_by(lightpath => lightpath.channel)
  started_on = Set.of(posted.lightpaths.map(lightpath => lightpath.channel)).size
  if is_complete {
    top = top_movable(by_id.values())
    for channel, holders in by_channel {
      stays_in_use = holders.any(holder => holder.fixed)
      for lower in 1..channel {
        is_one_too_many =
          stays_in_use and not by_channel.has(lower) and by_channel.size == started_on
        expect is_one_too_many or holders.all(each => each.fixed or not fiber.is_free(each, lower))
      }

      // It has a lightpath that none of the others has room for, short of a fixed one's high
      // channel.
      expect stays_in_use
        or holders.any(
          holder => by_channel.all((other, _) => other > top or not fiber.is_free(holder, other))
        )
    }
  }

  expect by_channel.size <= started_on
  by_channel.size
}

// The highest channel of a lightpath that isn't fixed, or 0 if they all are.
pub fn top_movable(lightpaths: [Lightpath]) -> Int {
  lightpaths.filter(each => not each.fixed).map(each => Int(each.channel)).max() else 0
}

// The fewest channels that any sequence of hitless retunes can end on.
pub fn fewest_reachable(posted: Occupancy) -> Int {
  reachable(posted).map(channels => Set.of(channels).size).min() else panic("nothing is reachable")
}

// The lowest that any plan can bring the highest movable lightpath.
pub fn lowest_reachable(posted: Occupancy) -> Int {
  started_on = Set.of(posted.lightpaths.map(lightpath => lightpath.channel)).size
  var lowest = top_movable(posted.lightpaths), lit = copy posted.lightpaths
  for channels in reachable(posted) {
    for i, channel in channels { lit[i].channel = channel }
    if Set.of(channels).size <= started_on { lowest = min(lowest, top_movable(lit)) }
  }

  lowest
}

// The ids of the lightpaths that are on a fixed one's channel, and that no hitless retunes can
// move. So the fixed ones are among them. Returns none if there are too many retunes to try.
pub fn stuck_beside_fixed(posted: Occupancy) -> List<Text>? {
  var ids = List<Text>()
  states = reachable(posted, most: 60)
  if states.size > 60 { return none }
  for i, lightpath in posted.lightpaths {
    if posted.lightpaths.any(other => other.fixed and other.channel == lightpath.channel)
        and states.all(channels => channels[i] == lightpath.channel) {
      ids.push(lightpath.id)
    }
  }

  ids
}

// Tries every sequence of hitless retunes, and returns the lightpaths' channels after each. It
// stops once it has more than `most` of those.
fn reachable(posted: Occupancy, most: Int = Int.max_value()) -> Set<List<Int>> {
  start = posted.lightpaths.map(lightpath => Int(lightpath.channel))
  var seen = Set.of([start]), unvisited: List<List<Int>> = [start]
  while seen.size <= most and unvisited.pop() is some(channels) {
    var fiber = Fiber(posted.nodes)
    for i, lightpath in posted.lightpaths { _ = fiber.light(lightpath, channels[i]) }
    for i, lightpath in posted.lightpaths {
      if lightpath.fixed { continue }
      for channel in 1..=posted.channels {
        var next = copy channels
        next[i] = channel
        if not seen.has(next) and fiber.is_free(lightpath, channel) {
          seen.add(next)
          unvisited.push(next)
        }
      }
    }
  }

  seen
}

// How many lightpaths cross the busiest link.
pub fn peak_load(posted: Occupancy) -> Int {
  links = posted.lightpaths.flat_map(lightpath => links_of(posted.nodes, lightpath))
  links.map(link => links.count(other => other == link)).max() else 0
}

// Returns a ring with this many lightpaths, each on one link, which needs no retunes.
pub fn ring_of(size: Size) -> Occupancy {
  lightpaths = List.filled_by(size, i => path("p{i}", i % 64 + 1, (i + 1) % 64 + 1, i / 64 + 1))
  Occupancy { nodes: 64, channels: 512, lightpaths }
}

// Returns a ring that has fragmented: each of `tries` random lightpaths gets a random channel, and
// is left out if that's taken. No arc is longer than `longest` links.
pub fn fragmented(
  seed: Int,
  nodes: NodeCount,
  channels: Channel,
  tries: Int,
  longest: Int,
) -> Occupancy {
  var rng = random.new(seed), fiber = Fiber(nodes), lightpaths = List<Lightpath>()
  for i in 0..tries {
    first = rng.between(1, nodes)
    end = (first - 1 + rng.between(1, min(longest, nodes - 1))) % nodes + 1
    channel = rng.between(1, channels)
    lightpath = if rng.chance(0.5) {
      path("p{i}", first, end, channel)
    } else {
      path("p{i}", end, first, channel, :counterclockwise)
    }

    if fiber.light(lightpath, channel) { lightpaths.push(lightpath) }
  }

  Occupancy { nodes, channels, lightpaths }
}

// Returns a ring that has aged: each of `tries` lightpaths of this many links starts at a random
// node, and gets any channel that's free there.
pub fn aged(seed: Int, nodes: NodeCount, channels: Channel, tries: Int, links: Int) -> Occupancy {
  var rng = random.new(seed), fiber = Fiber(nodes), lightpaths = List<Lightpath>()
  var order = List.filled_by(channels, i => Channel(i + 1))
  for i in 0..tries {
    first = rng.between(1, nodes)
    var lightpath = path("p{i}", first, (first - 1 + links) % nodes + 1, 1)
    rng.shuffle(edit order)
    lightpath.channel =
      order.first_where(channel => fiber.is_free(lightpath, channel)) else continue
    expect fiber.light(lightpath, lightpath.channel)
    lightpaths.push(lightpath)
  }

  Occupancy { nodes, channels, lightpaths }
}

// Returns a ring that's lit all the way round on every channel, except that each lightpath on
// channel 1 has a gap that just fits it on another.
pub fn full_but_for_gaps(seed: Int, nodes: NodeCount, channels: Channel) -> Occupancy {
  var rng = random.new(seed), lightpaths = List<Lightpath>()
  lodgers = tiling(edit rng, nodes, from: 1, to: 1)
  for (from, to) in lodgers { lightpaths.push(path("p{lightpaths.size}", from, to, 1)) }
  for channel in 2..=channels {
    start = rng.between(1, nodes)
    (gap_from, gap_to) = lodgers.get(channel - 2) else (start, start)
    for (from, to) in tiling(edit rng, nodes, from: gap_to, to: gap_from) {
      lightpaths.push(path("p{lightpaths.size}", from, to, channel))
    }
  }

  Occupancy { nodes, channels, lightpaths }
}

// Returns a ring that's lit all the way round on every channel, in arcs of at most `longest` links,
// except that each of those is left dark by this chance.
pub fn nearly_full(
  seed: Int,
  nodes: NodeCount,
  channels: Channel,
  longest: Int,
  dark: F64,
) -> Occupancy {
  var rng = random.new(seed), lightpaths = List<Lightpath>()
  for channel in 1..=channels {
    start = rng.below(nodes)
    var at = start
    while at < start + nodes {
      end = min(at + rng.between(1, longest), start + nodes)
      if not rng.chance(dark) {
        lightpaths.push(path("p{lightpaths.size}", at % nodes + 1, end % nodes + 1, channel))
      }

      at = end
    }
  }

  Occupancy { nodes, channels, lightpaths }
}

// Cuts the way clockwise between two nodes, or all the way round, into random arcs.
fn tiling(edit rng: random.Rng, nodes: NodeCount, from: Node, to: Node) -> List<(Node, Node)> {
  var arcs = List<(Node, Node)>(), at = from
  while arcs.is_empty() or at != to {
    left = if at == to { nodes - 1 } else { (to - at).floor_mod(nodes) }
    next = (at - 1 + rng.between(1, left)) % nodes + 1
    arcs.push((at, next))
    at = next
  }

  arcs
}
