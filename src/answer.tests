import /test/sample_rings { path, south_ring, want }

// "b" lights channel 1 and releases 2.
const b_down = Retune { path: 1, light: 1, release: 2 }

fn is_accepted(posted: Occupancy, steps: [Retune], outcomes: [Outcome]) -> Bool {
  check_answer(posted, Plan(Ring(posted)).followed_by(steps), outcomes) is not none
}

test "of all the outcomes that three wanted lightpaths could be given, just the true ones pass" {
  posted = south_ring([want("x", 1, 3), want("y", 2, 3), want("z", 3, 4)])
  var all: List<Outcome> = [:not_found]
  for link in 1..=5 { all.push(:link_full(link)) }
  for channel in 1..=3 {
    for after_step in 0..=2 { all.push(:placed(channel, after_step)) }
  }

  var with_step = List<List<Outcome>>(), with_none = List<List<Outcome>>()
  for x in all {
    for y in all {
      for z in all {
        if is_accepted(posted, [b_down], [x, y, z]) { with_step.push([x, y, z]) }
        if is_accepted(posted, [], [x, y, z]) { with_none.push([x, y, z]) }
      }
    }
  }

  expect with_step == [[:placed(2, 1), :link_full(2), :placed(1, 1)]]
  expect with_none == [[:not_found, :placed(1, 0), :placed(1, 0)]]
}

test "an answer has one outcome for each wanted lightpath, and a plan for its own ring" {
  posted = south_ring([want("x", 1, 3)])
  expect not is_accepted(posted, [], []) and not is_accepted(posted, [], [:not_found, :not_found])
  expect check_answer(posted, Plan(Ring(Occupancy { ..posted, nodes: 5 })), [:not_found]) is none
}

test "no step is spent on a lightpath that isn't placed" {
  expect not is_accepted(south_ring([want("x", 1, 3)]), [b_down], [:not_found])
}

test "a later step can't take a placed lightpath's channel" {
  lightpaths = [path("a", 1, 3, 1), path("b", 3, 4, 2), path("c", 4, 1, 1), path("d", 4, 1, 2)]
  (a_up, b_to_1) =
    (Retune { path: 0, light: 2, release: 1 }, Retune { path: 1, light: 1, release: 2 })
  posted = Occupancy {
    nodes: 4,
    channels: 2,
    lightpaths,
    wanted: [want("x", 1, 2), want("y", 2, 4)],
  }

  expect is_accepted(posted, [b_to_1], [:placed(2, 0), :placed(2, 1)])
  expect not is_accepted(posted, [a_up], [:placed(2, 0), :placed(1, 1)])
}

test "of two full links, the lowest-numbered is named, and not the first on the way" {
  lightpaths = [path("a", 4, 2, 1)]
  posted = Occupancy { nodes: 4, channels: 1, lightpaths, wanted: [want("x", 3, 2)] }
  expect is_accepted(posted, [], [:link_full(1)]) and not is_accepted(posted, [], [:link_full(4)])
}
