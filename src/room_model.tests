// A slow model of a room job, written from README.md's words. Like model.tests, it calls none of
// the program's code.
import /test/sample_rings { path }
import ./answer { Outcome }
import ./model { Fiber, links_of }
import ./occupancy { Channel, Lightpath, Occupancy }

// Carries out a room job's plan, lighting each placed lightpath in its turn. Fails the test unless
// it's hitless and every outcome is as it has to be. Returns what it leaves lit, in order of id.
pub fn carry_out(
  posted: Occupancy,
  steps: [(Text, Channel, Channel)],
  outcomes: [Outcome],
) -> List<Lightpath> {
  wanted = posted.wanted else panic("nothing is wanted")
  expect outcomes.size == wanted.size
  var fiber = Fiber(posted.nodes), by_id = Map.of(posted.lightpaths, each => (each.id, each))
  for lightpath in posted.lightpaths { expect fiber.light(lightpath, lightpath.channel) }

  var placed = List<Lightpath>(), done = 0
  for i, asked in wanted {
    var new = path(asked.id, asked.from, asked.to, 1, asked.direction)
    full_link = links_of(posted.nodes, new)
      .filter(link => fiber.channels_lit_on(link) == posted.channels)
      .min()
    cheapest = cheapest_to_clear(fiber, posted.channels, by_id.values(), placed, new)
    match outcomes[i] {
      :link_full(link) => expect full_link == link
      :not_found => expect full_link is none and cheapest is none
      :placed(channel, after_step) => {
        expect done <= after_step <= steps.size
        if cheapest is some(retunes) { expect after_step - done <= retunes }
        for (id, light, release) in steps[done..after_step] {
          expect light <= posted.channels
          edit lightpath = by_id.get(id) else panic("a step names a lightpath that wasn't lit")
          fiber.retune(edit lightpath, light, release)
        }

        for lower in 1..channel { expect not fiber.is_free(new, lower) }
        expect channel <= posted.channels and fiber.light(new, channel)
        new.channel = channel
        placed.push(new)
        done = after_step
      }
    }
  }

  expect done == steps.size
  expect Set.of(by_id.map((_, lightpath) => lightpath.channel)).size
    <= Set.of(posted.lightpaths.map(lightpath => lightpath.channel)).size
  (by_id.values() + placed).sorted_by(lightpath => lightpath.id[..])
}

// The fewest retunes that clear a channel for `new`, if each lightpath in the way isn't fixed, and
// moves straight to another channel that one of `lit` is on.
fn cheapest_to_clear(
  fiber: Fiber,
  channels: Channel,
  lit: [Lightpath],
  placed: [Lightpath],
  new: Lightpath,
) -> Int? {
  (links, in_use) = (links_of(fiber.nodes, new), Set.of(lit.map(each => each.channel)))
  var costs = List<Int>()
  for channel in 1..=channels {
    if not in_the_way(fiber.nodes, placed, links, channel).is_empty() { continue }
    to_move = in_the_way(fiber.nodes, lit, links, channel)
    if to_move.all(each => not each.fixed and in_use.any(other => fiber.is_free(each, other))) {
      costs.push(to_move.size)
    }
  }

  costs.min()
}

fn in_the_way(nodes: Int, lit: [Lightpath], links: [Int], channel: Int) -> List<Lightpath> {
  lit.filter(each => each.channel == channel and links_of(nodes, each).any(link => links.has(link)))
}

// Whether these moves, each a lightpath's place in the list and the channel that it lights, are
// hitless and leave `new` a channel.
pub fn leaves_room(posted: Occupancy, moves: [(Size, Channel)], new: Lightpath) -> Bool {
  var fiber = Fiber(posted.nodes), lit = copy posted.lightpaths
  for lightpath in lit { expect fiber.light(lightpath, lightpath.channel) }
  for (i, light) in moves {
    if lit[i].fixed or not fiber.is_free(lit[i], light) { return false }
    release = lit[i].channel
    fiber.retune(edit lit[i], light, release)
  }

  for channel in 1..=posted.channels {
    if fiber.is_free(new, channel) { return true }
  }

  false
}

// Whether they do, and wouldn't if any one of them were left out.
pub fn just_leaves_room(posted: Occupancy, moves: [(Size, Channel)], new: Lightpath) -> Bool {
  for i in 0..moves.size {
    if leaves_room(posted, moves[..i] + moves[i + 1..], new) { return false }
  }

  leaves_room(posted, moves, new)
}

// The fewest hitless retunes that leave `new` a channel, found by trying every sequence of them.
pub fn fewest_retunes(posted: Occupancy, new: Lightpath) -> Int? {
  start = posted.lightpaths.map(lightpath => Int(lightpath.channel))
  var seen = Set.of([start]), unvisited = Deque<(List<Int>, Int)>()
  unvisited.push_back((start, 0))
  while unvisited.pop_front() is some((channels, retunes)) {
    var fiber = Fiber(posted.nodes)
    for i, lightpath in posted.lightpaths { _ = fiber.light(lightpath, channels[i]) }
    for channel in 1..=posted.channels {
      if fiber.is_free(new, channel) { return retunes }
      for i, lightpath in posted.lightpaths {
        var next = copy channels
        next[i] = channel
        if not lightpath.fixed and not seen.has(next) and fiber.is_free(lightpath, channel) {
          seen.add(next)
          unvisited.push_back((next, retunes + 1))
        }
      }
    }
  }

  none
}

// How many retunes a plain search takes to leave `new` a channel, if it finds a way. It tries each
// channel, and moves what's in the way straight aside, or else after moving one other lightpath.
pub fn plain_retunes(ring: Occupancy, in_use: [Channel], new: Lightpath) -> Int? {
  var start = Grid {
    links: (ring.lightpaths + [new]).map(each => links_of(ring.nodes, each)),
    is_fixed: ring.lightpaths.map(each => each.fixed),
    in_use,
    holders: List.filled(ring.channels + 1, List.filled(ring.nodes + 1, nobody)),
  }

  for i, lightpath in ring.lightpaths { start.hold(i, lightpath.channel, i) }
  in_use
    .filter_map(channel => {
      var grid = copy start, retunes = 0
      for blocker in grid.in_the_way(ring.lightpaths.size, channel) {
        retunes += try grid.move_off(blocker, channel, never_to: channel, may_move_another: true)
      }

      retunes
    })
    .min()
}

const nobody = -1

// A lightpath is known by its place in `links`.
type Grid {
  links: List<List<Int>>,
  is_fixed: List<Bool>,
  in_use: List<Channel>,
  holders: List<List<Int>>,  // by channel, and then by link
}

fn Grid.hold(edit self, lightpath: Int, channel: Channel, holder: Int) {
  for link in @links[lightpath] { @holders[channel][link] = holder }
}

fn Grid.in_the_way(self, lightpath: Int, channel: Channel) -> List<Int> {
  var found = List<Int>()
  for link in @links[lightpath] {
    if @holders[channel][link] != nobody { found.push_unique(@holders[channel][link]) }
  }

  found
}

// Returns how many retunes it took.
fn Grid.move_off(
  edit self,
  lightpath: Int,
  from: Channel,
  never_to: Channel,
  may_move_another: Bool,
) -> Int? {
  if @is_fixed[lightpath] { return none }
  for others in 0..=if may_move_another { 1 } else { 0 } {
    for to in copy @in_use {
      blockers = @in_the_way(lightpath, to)
      if to == from or to == never_to or blockers.size != others { continue }
      if blockers is [other] and @move_off(other, to, never_to, false) is none { continue }
      @hold(lightpath, from, nobody)
      @hold(lightpath, to, lightpath)
      return 1 + others
    }
  }

  none
}
