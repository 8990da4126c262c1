import ./model { path }
import ./occupancy { Occupancy }
import ./ring { Ring }

fn plan_for(posted: Occupancy) -> Plan {
  var plan = Plan(Ring(posted))
  while advance(plan) is some(longer) { plan = longer }
  plan
}

// Has the model carry out the plan, and returns how many channels it ends on.
fn channels_after(posted: Occupancy) -> Int {
  steps = plan_for(posted).steps
  model.carry_out(
    posted,
    steps.map(step => (posted.lightpaths[step.path].id, step.light, step.release)),
  )
}

type Small = Int where 2 <= it <= 9

test "every plan is hitless, packs the ring and leaves nothing more to do" (
  seed: u32,
  nodes: Small,
  channels: Small,
  tries: u8,
) {
  posted = model.fragmented(seed, nodes, channels, tries, longest: nodes)
  _ = channels_after(posted)
  expect advance(Plan(plan_for(posted).end)) is none
}

test "a ring that's empty, full or packed needs no retunes" {
  lightpaths: List<occupancy.Lightpath> =
    each([], [path("a", 1, 2, 2), path("b", 1, 2, 1)], [path("a", 2, 1, 1)])
  expect plan_for(Occupancy { nodes: 2, channels: 2, lightpaths }).steps.is_empty()
}

test "the last link and the last channel of the largest ring are like any other" {
  lightpaths = [
    path("a", 64, 1, 512),
    path("b", 1, 64, 511),
    path("c", 2, 63, 7, :counterclockwise),
  ]
  expect channels_after(Occupancy { nodes: 64, channels: 512, lightpaths }) == 2
}

// Moving each in turn to its lowest free channel would put "a" and "d" on 1, "b" on 2 and "c" on 3.
test "a ring that's tight on high channels isn't spread over more low ones" {
  lightpaths = [path("a", 1, 3, 7), path("d", 4, 6, 8), path("b", 2, 4, 8), path("c", 3, 5, 7)]
  expect channels_after(Occupancy { nodes: 6, channels: 8, lightpaths }) == 2
}
