import /test/sample_rings { path }
import ./occupancy { Occupancy }
import ./ring { Ring }

// Two lightpaths on the same link, on channels 1 and 2.
fn pair(channels: Channel) -> Layout {
  Layout(Ring(Occupancy {
    nodes: 3,
    channels,
    lightpaths: [path("a", 1, 2, 1), path("b", 1, 2, 2)],
  }))
}

fn moves_to(take layout: Layout, targets: [Channel]) -> List<(Int, Int)>? {
  (try sequence(layout, targets)).map(step => (Int(step.path), Int(step.light)))
}

test "a lightpath waits until its target is released" {
  expect moves_to(pair(3), [2, 3]) == [(1, 3), (0, 2)]
}

test "a swap needs a spare channel" {
  expect moves_to(pair(3), [2, 1]) == [(1, 3), (0, 2), (1, 1)]
  expect moves_to(pair(2), [2, 1]) is none
}
