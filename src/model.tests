// A slow model of a ring, written from the specification's words. It calls none of the program's
// code.
import ./occupancy { Channel, Lightpath, Occupancy }

// Walks from one endpoint to the other, and lists the links on the way.
pub fn links_of(nodes: Int, lightpath: Lightpath) -> List<Int> {
  var links = List<Int>(), at: Int = lightpath.from
  while at != lightpath.to {
    if lightpath.direction is :clockwise {
      links.push(at)
      at = if at == nodes { 1 } else { at + 1 }
    } else {
      at = if at == 1 { nodes } else { at - 1 }
      links.push(at)
    }
  }

  links
}

// Which channels are lit on which links.
pub type Fiber { pub readonly nodes: Int, lit: Set<(Int, Int)> = Set() }

pub fn Fiber.new(nodes: Int) -> Fiber { Fiber { nodes } }

pub fn Fiber.is_free(self, lightpath: Lightpath, channel: Int) -> Bool {
  links_of(@nodes, lightpath).all(link => not @lit.has((link, channel)))
}

pub fn Fiber.channels_lit_on(self, link: Int) -> Int { @lit.count(each => each.0 == link) }

// Returns false if the channel is already lit on part of the arc.
pub fn Fiber.light(edit self, lightpath: Lightpath, channel: Int) -> Bool {
  if not @is_free(lightpath, channel) { return false }
  for link in links_of(@nodes, lightpath) { @lit.add((link, channel)) }
  true
}

// Carries out one retune, and fails the test if it would drop traffic or its lightpath is fixed.
pub fn Fiber.retune(edit self, edit lightpath: Lightpath, light: Channel, release: Int) {
  expect release == lightpath.channel and not lightpath.fixed
  expect @light(lightpath, light)
  for link in links_of(@nodes, lightpath) { _ = @lit.swap_remove((link, release)) }
  lightpath.channel = light
}

// Carries out a plan, whose steps are a lightpath's id, the channel to light and the one to
// release. Fails the test unless it's hitless and, if it's complete, packs the ring. Returns how
// many channels it ends on.
pub fn carry_out(
  posted: Occupancy,
  steps: [(Text, Channel, Channel)],
  is_complete: Bool = true,
) -> Int {
  var fiber = Fiber(posted.nodes), by_id = Map.of(posted.lightpaths, each => (each.id, each))
  for lightpath in posted.lightpaths { expect fiber.light(lightpath, lightpath.channel) }
  for (id, light, release) in steps {
    expect light <= posted.channels
    edit lightpath = by_id.get(id) else panic("the plan names a lightpath that wasn't posted")
    fiber.retune(edit lightpath, light, release)
  }

  by_channel = by_id.values().group_by(lightpath => lightpath.channel)
  started_on = Set.of(posted.lightpaths.map(lightpath => lightpath.channel)).size
  if is_complete {
    top = top_movable(by_id.values())
    for channel, holders in by_channel {
      stays_in_use = holders.any(holder => holder.fixed)
      for lower in 1..channel {
        is_one_too_many =
          stays_in_use and not by_channel.has(lower) and by_channel.size == started_on
        expect is_one_too_many or holders.all(each => each.fixed or not fiber.is_free(each, lower))
      }

      // It has a lightpath that none of the others has room for, short of a fixed one's high
      // channel.
      expect stays_in_use
        or holders.any(
          holder => by_channel.all((other, _) => other > top or not fiber.is_free(holder, other))
        )
    }
  }

  expect by_channel.size <= started_on
  by_channel.size
}

// The highest channel of a lightpath that isn't fixed, or 0 if they all are.
pub fn top_movable(lightpaths: [Lightpath]) -> Int {
  lightpaths.filter(each => not each.fixed).map(each => Int(each.channel)).max() else 0
}

// The fewest channels that any sequence of hitless retunes can end on.
pub fn fewest_reachable(posted: Occupancy) -> Int {
  reachable(posted).map(channels => Set.of(channels).size).min() else panic("nothing is reachable")
}

// The lowest that any plan can bring the highest movable lightpath.
pub fn lowest_reachable(posted: Occupancy) -> Int {
  started_on = Set.of(posted.lightpaths.map(lightpath => lightpath.channel)).size
  var lowest = top_movable(posted.lightpaths), lit = copy posted.lightpaths
  for channels in reachable(posted) {
    for i, channel in channels { lit[i].channel = channel }
    if Set.of(channels).size <= started_on { lowest = min(lowest, top_movable(lit)) }
  }

  lowest
}

// The ids of the lightpaths that are on a fixed one's channel, and that no hitless retunes can
// move. So the fixed ones are among them. Returns none if there are too many retunes to try.
pub fn stuck_beside_fixed(posted: Occupancy) -> List<Text>? {
  var ids = List<Text>()
  states = reachable(posted, most: 60)
  if states.size > 60 { return none }
  for i, lightpath in posted.lightpaths {
    if posted.lightpaths.any(other => other.fixed and other.channel == lightpath.channel)
        and states.all(channels => channels[i] == lightpath.channel) {
      ids.push(lightpath.id)
    }
  }

  ids
}

// Tries every sequence of hitless retunes, and returns the lightpaths' channels after each. It
// stops once it has more than `most` of those.
fn reachable(posted: Occupancy, most: Int = Int.max_value()) -> Set<List<Int>> {
  start = posted.lightpaths.map(lightpath => Int(lightpath.channel))
  var seen = Set.of([start]), unvisited: List<List<Int>> = [start]
  while seen.size <= most and unvisited.pop() is some(channels) {
    var fiber = Fiber(posted.nodes)
    for i, lightpath in posted.lightpaths { _ = fiber.light(lightpath, channels[i]) }
    for i, lightpath in posted.lightpaths {
      if lightpath.fixed { continue }
      for channel in 1..=posted.channels {
        var next = copy channels
        next[i] = channel
        if not seen.has(next) and fiber.is_free(lightpath, channel) {
          seen.add(next)
          unvisited.push(next)
        }
      }
    }
  }

  seen
}

// How many lightpaths cross the busiest link.
pub fn peak_load(posted: Occupancy) -> Int {
  links = posted.lightpaths.flat_map(lightpath => links_of(posted.nodes, lightpath))
  links.map(link => links.count(other => other == link)).max() else 0
}
