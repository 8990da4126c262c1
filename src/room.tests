import codec
import sha256
import /test/hard_rings { aged_ring }
import /test/sample_rings { fixing, needing_a_chain, path, south_ring, want }
import ./occupancy { Channel, Lightpath }
import ./random_rings { aged, fixing_some, fragmented, nearly_full, wanting }
import ./room_model
import ./search

fn answer_for(posted: Occupancy, effort: Int) -> Answer {
  var room = RoomSearch(posted, Ring(posted))
  loop {
    match room.advance(effort) {
      :undecided(next) => room = next
      :answered(found) => return found
    }
  }
}

// Returns the steps and the outcomes, once the model has carried them out.
fn solved(
  posted: Occupancy,
  effort: Int = chain.usual_effort,
) -> (List<(Text, Channel, Channel)>, List<Outcome>) {
  found = answer_for(posted, effort)
  steps: List<(Text, Channel, Channel)> =
    found.steps.map(step => (posted.lightpaths[step.path].id, step.light, step.release))
  _ = room_model.carry_out(posted, steps, found.outcomes)
  (steps, found.outcomes)
}

type Small = Int where 2 <= it <= 9
type WantedCount = Int where 1 <= it <= 16

test "every answer is hitless and true, and as cheap as moving what's in the way straight aside" (
  seed: u32,
  nodes: Small,
  channels: Small,
  tries: u8,
  count: WantedCount,
) {
  ring = fragmented(seed, nodes, channels, tries, longest: nodes)
  _ = solved(wanting(ring, seed + 1, count, longest: nodes))
}

test "on half-full rings, where most need retunes, every answer is hitless, true and cheap" {
  seed = each(0..300)
  ring = fragmented(seed, nodes: 12, channels: 8, tries: 40, longest: 3)
  _ = solved(wanting(ring, seed + 1, count: 8, longest: 7))
}

test "each wanted lightpath meets the ring as the earlier ones left it" {
  (x, y, z) = (want("x", 1, 3), want("y", 2, 3), want("z", 3, 4))
  expect solved(south_ring([x, y, z]))
    == ([("b", 1, 2)], [:placed(2, 1), :link_full(2), :placed(1, 1)])
  expect solved(south_ring([y, x, z])) == ([], [:placed(1, 0), :link_full(2), :placed(1, 0)])
}

test "an empty ring's channels go to wanted lightpaths from the lowest" {
  wanted = [want("x", 1, 2), want("y", 2, 1, :counterclockwise), want("z", 1, 2)]
  expect solved(Occupancy { nodes: 2, channels: 2, lightpaths: [], wanted })
    == ([], [:placed(1, 0), :placed(2, 0), :link_full(1)])
}

test "the last link of the largest ring can be full like any other" {
  lightpaths = [path("a", 64, 1, 1)]
  expect solved(Occupancy { nodes: 64, channels: 1, lightpaths, wanted: [want("x", 2, 1)] })
    == ([], [:link_full(64)])
}

test "a lightpath is moved to make way for one that's in the way" {
  expect solved(needing_a_chain()) == ([("r", 2, 1), ("q", 1, 3)], [:placed(3, 2)])
}

test "the lightpaths that were lit never end on more channels to make room" {
  lightpaths = [path("a", 1, 2, 1), path("b", 3, 4, 1)]
  wanted = [want("x", 2, 4), want("y", 1, 3)]
  expect solved(Occupancy { nodes: 4, channels: 2, lightpaths, wanted })
    == ([], [:placed(2, 0), :not_found])
}

// That doesn't hold on every ring: the search misses about 1 in 100 of the long chains on such
// rings.
test "on 10,000 tiny rings, a lightpath is placed if any retunes would do, and in the fewest" {
  var chains = 0
  for seed in 0..10_000 {
    ring = nearly_full(seed, nodes: 8, channels: 4, longest: 4, dark: 0.3)
    posted = wanting(ring, seed + 1, count: 1, longest: 7)
    (steps, outcomes) = solved(posted)
    if outcomes[0] is :link_full(_) { continue }
    fewest = room_model.fewest_retunes(ring, posted.new_lightpaths()[0].route())
    expect fewest == if outcomes[0] is :not_found { none } else { some(steps.size) }
    if steps.size > 2 { chains += 1 }
  }

  expect chains >= 30  // So these rings aren't all easy.
}

test "on a 96-channel ring that's nearly full, long chains are found" {
  ring = nearly_full(1, nodes: 64, channels: 96, longest: 8, dark: 0.04)
  var longest = 0
  for seed in 0..8 {
    (steps, outcomes) = solved(wanting(ring, seed, count: 1, longest: 63))
    expect outcomes[0] is not :not_found
    longest = max(longest, steps.size)
  }

  expect longest > 10
}

// Answers the ring as the server would, with its lightpaths in order of id.
fn solved_as_posted(posted: Occupancy) -> List<Outcome> {
  solved(Occupancy { ..posted, lightpaths: Ring(posted).in_id_order().lightpaths }).1
}

test "a long lightpath on an aged ring gets a short plan, whether it's wanted first or second" {
  posted = aged_ring(28)
  expect posted.lightpaths.size == 1247
  expect solved_as_posted(posted) is [:placed(_, retunes)] and retunes <= 12

  second = Occupancy { ..posted, wanted: [want("y", 24, 25), want("x", 1, 17)] }
  expect solved_as_posted(second) is [:placed(3, 0), :placed(_, later)] and later <= 12
}

test "a long lightpath gets a short plan on aged rings that are hard for the chain search" {
  posted = aged_ring(each(49, 54, 83, 158, 209, 310, 331, 405, 459))
  expect solved_as_posted(posted) is [:placed(_, retunes)] and retunes <= 16
}

// Fails the test unless each wanted lightpath, on the ring as it meets it, is placed if a plain
// search would place it, in at most a third more retunes. Returns how many that took over four.
fn compare_with_plain_search(posted: Occupancy) -> Int {
  found = answer_for(posted, chain.usual_effort)
  var ring = posted.without_wanted(), done = 0, hard = 0
  for i, new in posted.new_lightpaths() {
    in_use = Set.of(ring.lightpaths[..posted.lightpaths.size].map(each => each.channel)).keys()
    if room_model.plain_retunes(ring, in_use.sorted(), new.route()) is some(retunes) {
      expect found.outcomes[i] is :placed(_, after_step) and after_step - done <= retunes * 4 / 3
      if retunes > 4 { hard += 1 }
    }

    :placed(channel, after_step) = found.outcomes[i] else continue
    for step in found.steps[done..after_step] { ring.lightpaths[step.path].channel = step.light }
    ring.lightpaths.push(Lightpath { ..new.on(channel), fixed: true })
    done = after_step
  }

  hard
}

test "on aged rings, wherever a lightpath is wanted, it fares about as well as by a plain search" {
  set_time_limit(120s)
  (nodes, links) = each((32, 2), (48, 2), (48, 3))
  var hard = 0
  for seed in 0..12 {
    ring = aged(seed, nodes, channels: 96, tries: nodes * 80 / links, links)
    posted = wanting(fixing_some(ring, seed, count: seed % 2 * 30), seed, 6, longest: nodes * 3 / 4)

    // An unused channel is one more that lit lightpaths seem able to move to, but mayn't.
    hard += compare_with_plain_search(Occupancy { ..posted, channels: 96 + seed % 3 / 2 })
  }

  expect hard >= 10  // So many lightpaths are often in the way.
}

fn moves_of(steps: [Retune]) -> List<(Size, Channel)> { steps.map(step => (step.path, step.light)) }

// Fails the test unless the first wanted lightpath fares as well as by a full repack, and needs
// every one of its steps.
fn compare_with_repack(posted: Occupancy, effort: Int) {
  var packing = search.RepackSearch(Plan(Ring(posted)))
  while packing.advance() is some(further) { packing = further }
  repack = packing.plan

  (new, found) = (posted.new_lightpaths()[0].route(), answer_for(posted, effort))
  if room_model.leaves_room(posted, moves_of(repack.steps), new) {
    expect found.outcomes[0] is :placed(_, after_step) and after_step <= repack.steps.size
  }

  if found.outcomes[0] is :placed(_, after_step) {
    expect room_model.just_leaves_room(posted, moves_of(found.steps[..after_step]), new)
  }
}

// With no effort, no chain is found, which is how it goes on a few rings with the usual effort.
test "the first wanted lightpath fares as well as by a full repack, and needs each of its steps" {
  effort = each(0, chain.usual_effort)
  for seed in 0..1500 {
    ring = fragmented(seed, nodes: 10, channels: 10, tries: 120, longest: 7)
    posted = wanting(ring, seed + 1, count: 2, longest: 9)
    _ = solved(posted, effort)
    compare_with_repack(posted, effort)
  }
}

test "an answer leaves fixed lightpaths alone, and is as cheap as any direct way around them" {
  for seed in 0..600 {
    ring = fragmented(seed, nodes: 12, channels: 8, tries: 40, longest: 3)
    _ = solved(
      wanting(fixing_some(ring, seed, count: 1 + seed % 12), seed + 1, count: 8, longest: 7)
    )
  }
}

// The three that are missed need a lightpath to be retuned twice, which the search seldom tries.
test "on all but three of 10,000 tiny rings with fixed lightpaths, the shortest way is found" {
  var changed = 0, missed = List<Int>()
  for seed in 0..10_000 {
    movable = nearly_full(seed, nodes: 8, channels: 4, longest: 4, dark: 0.3)
    ring = fixing_some(movable, seed, count: 1 + seed % 3)
    posted = wanting(ring, seed + 1, count: 1, longest: 7)
    (steps, outcomes) = solved(posted)
    if outcomes[0] is :link_full(_) { continue }
    new = posted.new_lightpaths()[0].route()
    fewest = room_model.fewest_retunes(ring, new)
    found = if outcomes[0] is :not_found { none } else { some(steps.size) }
    if found != fewest { missed.push(seed) }
    if fewest != room_model.fewest_retunes(movable, new) { changed += 1 }
  }

  expect missed == [609, 1042, 3743]
  expect changed >= 100  // So the fixed ones are often in the way.
}

test "the first wanted lightpath fares as well as by a repack that has the same ones fixed" {
  effort = each(0, chain.usual_effort)
  for seed in 0..1000 {
    ring = fragmented(seed, nodes: 10, channels: 10, tries: 120, longest: 7)
    posted = wanting(fixing_some(ring, seed, count: 1 + seed % 6), seed + 1, count: 2, longest: 9)
    _ = solved(posted, effort)
    compare_with_repack(posted, effort)
  }
}

test "a lightpath with a fixed one in its way on every channel doesn't wait for a repack" {
  lightpaths = [path("f", 1, 2, 1), path("g", 2, 3, 2), path("a", 3, 4, 2)]
  posted =
    fixing(Occupancy { nodes: 4, channels: 2, lightpaths, wanted: [want("x", 1, 3)] }, ["f", "g"])
  expect RoomSearch(posted, Ring(posted)).advance() is :answered(found)
    and found.outcomes == [:not_found]
}

test "a link is full whether or not what's on it is fixed" {
  posted = fixing(south_ring([want("x", 4, 1)]), ["a", "c"].first_items(each(0..=2)))
  expect solved(posted) == ([], [:link_full(4)])
}

// The hash is from a search that knew nothing of `fixed`, and had no greedy search.
test "1,000 small rings with none fixed get their pinned answers, step for step" {
  var answers = ""
  for seed in 0..1000 {
    ring = fragmented(seed, nodes: 10, channels: 10, tries: 120, longest: 7)
    found = answer_for(wanting(ring, seed + 1, count: 3, longest: 9), chain.usual_effort)
    answers.add("{found.steps}{found.outcomes}")
  }

  expect codec.hex(sha256.sha256(answers)).starts_with("278b76f9bba7b6a9")
}

// By seed, how many retunes the other methods take with no greedy search. They find no way for 22.
const retunes_without_greedy = """
  9 6 10 8 9 11 23 14 13 9 10 7 11 11 11 8 9 8 10 11
  8 8 - 23 92 8 7 10 13 12 29 11 9 15 14 12 17 16 19 13
  """

test "the greedy search never lengthens the first wanted lightpath's way, or adds a needless step" {
  x = want("x", 1, 17)
  for seed, retunes_without in retunes_without_greedy.words().list() {
    ring = aged(seed, nodes: 32, channels: 48, tries: 640 + seed * 2, links: 2)
    found = answer_for(Occupancy { ..ring, wanted: [x] }, chain.usual_effort)
    most = retunes_without.to_int() else continue
    expect found.outcomes is [:placed(_, retunes)] and retunes <= most
    expect room_model.just_leaves_room(ring, moves_of(found.steps), x.route())
  }
}
