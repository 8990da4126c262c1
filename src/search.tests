import codec
import sha256
import /test/sample_rings { a_blocking_x, fixing, path, under_stuck_pairs }
import ./model
import ./occupancy { Channel, Lightpath, Occupancy }
import ./random_rings { fixing_some, fragmented, full_but_for_gaps }
import ./ring { Ring }

const shortest_turns = Pace { lookahead: 1, max_moves_lost: 1 }

fn plan_for(posted: Occupancy, pace: Pace = Pace {}) -> Plan {
  var search = RepackSearch(Plan(Ring(posted)))
  while search.advance(pace) is some(further) { search = further }
  expect search.plan.as_complete() is not none
  search.plan
}

// Has the model carry out the plan, and returns how many channels it ends on.
fn channels_after(posted: Occupancy, pace: Pace = Pace {}) -> Int {
  steps = plan_for(posted, pace).steps
  model.carry_out(
    posted,
    steps.map(step => (posted.lightpaths[step.path].id, step.light, step.release)),
  )
}

type Small = Int where 2 <= it <= 9

test "every plan is hitless, packs the ring and leaves nothing more to do" (
  seed: u32,
  nodes: Small,
  channels: Small,
  tries: u8,
) {
  posted = fragmented(seed, nodes, channels, tries, longest: nodes)
  _ = channels_after(posted)
  _ = channels_after(posted, shortest_turns)
  expect plan_for(plan_for(posted).end.occupancy()).steps.is_empty()
}

test "a ring that's empty, full or packed needs no retunes" {
  lightpaths: List<Lightpath> =
    each([], [path("a", 1, 2, 2), path("b", 1, 2, 1)], [path("a", 2, 1, 1)])
  expect plan_for(Occupancy { nodes: 2, channels: 2, lightpaths }).steps.is_empty()
}

test "the last link and the last channel of the largest ring are like any other" {
  lightpaths = [
    path("a", 64, 1, 512),
    path("b", 1, 64, 511),
    path("c", 2, 63, 7, :counterclockwise),
  ]
  expect channels_after(Occupancy { nodes: 64, channels: 512, lightpaths }) == 2
}

// Moving each in turn to its lowest free channel would put "a" and "d" on 1, "b" on 2 and "c" on 3.
test "a ring that's tight on high channels isn't spread over more low ones" {
  lightpaths = [path("a", 1, 3, 7), path("d", 4, 6, 8), path("b", 2, 4, 8), path("c", 3, 5, 7)]
  expect channels_after(Occupancy { nodes: 6, channels: 8, lightpaths }) == 2
}

// "x" has no lower channel free until "a" and "b" are on the same one.
test "a lightpath is moved out of the way to free a channel" {
  lightpaths = [path("a", 1, 3, 1), path("b", 4, 6, 2), path("x", 2, 5, 3)]
  expect channels_after(Occupancy { nodes: 6, channels: 3, lightpaths }) == 2
}

// Nothing can move down, and "g" has nowhere to go. But "a" fits on channel 2, and "b" on 5.
test "a low channel is emptied upward to make room for the highest" {
  lightpaths = [
    path("a", 2, 3, 1),
    path("b", 3, 4, 1),
    path("c", 3, 2, 2),
    path("d", 2, 4, 3),
    path("e", 2, 4, 4),
    path("f", 4, 3, 5),
    path("g", 1, 4, 6),
  ]
  expect channels_after(Occupancy { nodes: 4, channels: 6, lightpaths }) == 5
}

test "a ring that's full but for one channel's worth of gaps ends on one fewer" (seed: u32) {
  expect channels_after(full_but_for_gaps(seed, nodes: 12, channels: 24)) == 23
}

test "on tiny rings, no sequence of retunes ends on fewer channels than a repack" {
  posted = fragmented(each(0..300), nodes: 6, channels: 4, tries: 10, longest: 4)
  expect channels_after(posted) == model.fewest_reachable(posted)
}

test "a 96-channel ring ends on as few channels as its busiest link allows, without much work" {
  posted = fragmented(each(0..10), nodes: 16, channels: 96, tries: 400, longest: 8)
  expect channels_after(posted) == model.peak_load(posted)
  expect plan_for(posted).steps.size <= posted.lightpaths.size * 5 / 4
}

// Has the model carry out the plan, and returns what it leaves lit.
fn left_lit(posted: Occupancy) -> List<Lightpath> {
  _ = channels_after(posted)
  plan_for(posted).end.lightpaths
}

// Each lightpath's channel at the end, on a ring of 4 nodes and 8 channels.
fn channels_with(lightpaths: occupancy.Lightpaths, fixed: [Str]) -> List<Int> {
  left_lit(fixing(Occupancy { nodes: 4, channels: 8, lightpaths }, fixed))
    .map(each => Int(each.channel))
}

test "a plan leaves fixed lightpaths alone, packs the rest and leaves nothing more to do" (
  seed: u32,
  nodes: Small,
  channels: Small,
  tries: u8,
  count: Small,
) {
  posted = fixing_some(fragmented(seed, nodes, channels, tries, longest: nodes), seed, count - 1)
  _ = channels_after(posted)
  _ = channels_after(posted, shortest_turns)
  expect plan_for(plan_for(posted).end.occupancy()).steps.is_empty()
}

test "sparse rings, with few channels in use to spare, are packed around fixed lightpaths" {
  for seed in 0..2000 {
    ring = fragmented(seed, nodes: 8, channels: 10, tries: 5 + seed % 20, longest: 5)
    posted = fixing_some(ring, seed, count: 1 + seed % 7)
    _ = channels_after(posted, shortest_turns)
    expect plan_for(Occupancy { ..posted, lightpaths: left_lit(posted) }).steps.is_empty()
  }
}

test "a lightpath leaves a fixed one's high channel, unless that's more channels than at first" {
  (f, m) = (path("f", 1, 2, 8), path("m", 2, 4, 8))
  expect channels_with([f, m], ["f"]) == [8, 8]
  expect channels_with([f, path("a", 3, 4, 8)], ["f"]) == [8, 8]

  // "a" has room for it, has none, or leaves a channel to spare by joining "b".
  expect channels_with([f, m, path("a", 4, 1, 5)], ["f"]) == [8, 1, 1]
  expect channels_with([f, m, path("a", 3, 1, 5)], ["f"]) == [8, 8, 1]
  expect channels_with([f, m, path("a", 3, 1, 5), path("b", 1, 3, 6)], ["f"])[1..].max() == 2
}

// "x" can only leave "g" once "a" and "b" are on the same channel. "m" has a fixed lightpath in its
// way on each channel in use.
test "a lightpath that's stuck beside a fixed one doesn't stop the packing below it" {
  lightpaths = [
    path("a", 1, 3, 1),
    path("b", 4, 6, 2),
    path("x", 2, 5, 3),
    path("g", 6, 1, 3),
    path("m", 2, 1, 8),
    path("f", 1, 2, 8),
    path("h", 6, 1, 2),
  ]
  lit = left_lit(fixing(Occupancy { nodes: 6, channels: 8, lightpaths }, ["a", "f", "g", "h"]))
  expect model.top_movable(lit[..3]) == 2 and lit[4].channel == 8
}

fn steps_for(posted: Occupancy) -> List<(Text, Channel, Channel)> {
  _ = channels_after(posted)
  plan_for(posted).steps.map(step => (posted.lightpaths[step.path].id, step.light, step.release))
}

const x_down: List<(Text, Channel, Channel)> = [("a", 2, 1), ("x", 1, 3)]

test "any number of lightpaths that are stuck beside fixed ones don't stop the packing" {
  posted = under_stuck_pairs(a_blocking_x(), count: each(7, 93, 509))
  expect steps_for(posted) == x_down and channels_after(posted) == posted.channels
}

test "a lightpath that can never move doesn't stop the packing, though a lower channel could hold it" {
  lightpaths = [
    path("a", 2, 4, 1),
    path("b", 9, 10, 1),
    path("c", 4, 1, 2),
    path("d", 6, 3, 3),
    path("e", 2, 5, 4),
    path("f", 8, 5, 6),
    path("g", 6, 7, 1),
    path("h", 7, 3, 5),
    path("k", 7, 10, 4),
    path("m", 6, 8, 6),
    path("x", 4, 7, 5),
  ]
  posted = fixing(Occupancy { nodes: 10, channels: 6, lightpaths }, ["f", "g", "h"])
  expect steps_for(posted) == [("a", 2, 1), ("e", 1, 4), ("x", 4, 5)]
}

// "m" could move up to the spare channel, but not down.
test "a lightpath that's stuck doesn't hold back another on its own channel" {
  var posted = Occupancy { ..a_blocking_x(), channels: 3 + each(0, 1) }
  posted.lightpaths[2] = Lightpath { ..path("g", 1, 2, 3), fixed: true }
  posted.lightpaths.push(path("m", 5, 1, 3))
  expect steps_for(posted) == x_down
}

test "a stuck lightpath with no fixed one on its channel ends the packing, until it's fixed" {
  var posted = Occupancy { ..a_blocking_x(), channels: 4 }
  posted.lightpaths.push(path("m", 2, 1, 4))
  expect steps_for(posted).is_empty()
  expect steps_for(fixing(posted, ["b", "g", "h", "m"])) == x_down
}

// Returns the ring with these of its lightpaths fixed too.
fn also_fixing(posted: Occupancy, is_chosen: fn(Lightpath) -> Bool) -> Occupancy {
  var marked = copy posted
  for edit each in marked.lightpaths { each.fixed = each.fixed or is_chosen(each) }
  marked
}

// Fails the test unless the other lightpaths end as low as they would with the stuck ones fixed.
fn compare_with_fixing(posted: Occupancy, is_stuck: fn(Lightpath) -> Bool) {
  others = left_lit(posted).filter(each => not is_stuck(each))
  expect model.top_movable(others) <= model.top_movable(left_lit(also_fixing(posted, is_stuck)))
}

test "on tiny rings, lightpaths that can never leave a fixed one's channel might as well be fixed" {
  var with_stuck = 0
  for seed in 0..2000 {
    ring = fragmented(seed, nodes: 10, channels: 6, tries: 40, longest: 8)
    posted = fixing_some(ring, seed, count: 3 + seed % 3)
    stuck = model.stuck_beside_fixed(posted) else continue
    if not posted.lightpaths.any(each => not each.fixed and stuck.has(each.id)) { continue }
    compare_with_fixing(posted, each => stuck.has(each.id))
    with_stuck += 1
  }

  expect with_stuck >= 500
}

// A 16-node ring with a lightpath fixed on each channel, which isn't just on link 1.
fn heavily_fixed(seed: Int, channels: Channel) -> Occupancy {
  var ring = fragmented(seed, nodes: 16, channels, tries: channels * 8, longest: 6)
  var has_fixed = Set<Channel>()
  for edit each in ring.lightpaths {
    if has_fixed.has(each.channel) or model.links_of(16, each) == [1] { continue }
    each.fixed = true
    has_fixed.add(each.channel)
  }

  ring
}

// With a channel to spare, they can be retuned, but only to trade places.
test "on heavily fixed rings, any number of lightpaths that can't come down might as well be fixed" {
  (count, spare) = (each(1, 7, 20), each(0, 1))
  for seed in 0..3 {
    posted = under_stuck_pairs(heavily_fixed(seed, channels: 40), count)
    compare_with_fixing(
      Occupancy { ..posted, channels: posted.channels + spare },
      each => each.channel > 40,
    )
  }
}

test "fixing what a repack leaves on its highest channels, beside fixed ones, gains nothing" {
  posted = heavily_fixed(each(0..4), channels: 64)
  packed = Occupancy { ..posted, lightpaths: left_lit(posted) }
  for lowest in 8..=64 by 8 {
    expect steps_for(also_fixing(packed, each => each.channel >= lowest)).is_empty()
  }
}

test "on tiny rings with fixed lightpaths, no plan brings the others lower than a repack" {
  for seed in 0..1000 {
    ring = fragmented(seed, nodes: 6, channels: 5, tries: 6 + seed % 6, longest: 4)
    posted = fixing_some(ring, seed, count: 1 + seed % 3)
    expect model.top_movable(left_lit(posted)) == model.lowest_reachable(posted)
  }
}

test "five fixed lightpaths leave the rest of a 96-channel ring no higher than its peak load" {
  seed = each(0..10)
  posted =
    fixing_some(fragmented(seed, nodes: 16, channels: 96, tries: 400, longest: 8), seed, count: 5)
  expect model.top_movable(left_lit(posted)) <= model.peak_load(posted)
}

// The hash is from a search that knew nothing of `fixed` or of stuck lightpaths.
test "1,000 small rings with none fixed get their pinned plans, step for step" {
  var plans = ""
  for seed in 0..1000 {
    ring = fragmented(seed, nodes: 10, channels: 10, tries: 5 + seed % 200, longest: 7)
    plans.add("{plan_for(ring).steps}")
  }

  expect codec.hex(sha256.sha256(plans)).starts_with("6821888f4aadf180")
}
