import /test/sample_rings { fixing, path }
import ./occupancy { Channel, Occupancy }

// "a" crosses links 1 and 2, "b" crosses 2 and 3, and "c" crosses 4.
fn empty_plan() -> Plan {
  lightpaths = [path("a", 1, 3, 1), path("b", 4, 2, 3, :counterclockwise), path("c", 4, 1, 3)]
  Plan(Ring(Occupancy { nodes: 4, channels: 4, lightpaths }))
}

fn move(index: Size, from: Channel, to: Channel) -> Retune {
  Retune { path: index, light: to, release: from }
}

test "two lightpaths can swap channels by way of a spare one" {
  plan = empty_plan().followed_by([move(0, 1, 2), move(1, 3, 1), move(0, 2, 3)])
  expect plan.end.lightpaths.map(each => each.channel) == [3, 1, 3]
  expect plan.followed_by([move(2, 3, 1)]).steps.size == 4
}

test "a retune that isn't hitless is refused" {
  step = each(
    move(1, 3, 1),  // "a" holds channel 1 on link 2.
    move(1, 3, 3),  // It's lit already.
    move(1, 2, 4),  // It would release a channel that it doesn't hold.
    move(1, 3, 5),  // There's no such channel.
    move(3, 3, 2),  // There's no such lightpath.
  )
  expect empty_plan().followed_by([step]) fails :not_hitless
}

test "a plan may use an extra channel on the way, but not at its end" {
  expect empty_plan().followed_by([move(1, 3, 2)]) fails :more_channels
  expect empty_plan().followed_by([move(1, 3, 2), move(2, 3, 1)]).end.channels_used() == 2
}

test "a fixed lightpath can't be retuned, even if it's then put back" {
  plan = Plan(Ring(fixing(empty_plan().start.occupancy(), ["a"])))
  expect plan.followed_by([move(0, 1, 2)]) fails :moving_a_fixed_lightpath
  expect plan.followed_by([move(0, 1, 2), move(0, 2, 1)]) fails :moving_a_fixed_lightpath
  expect plan.followed_by([move(2, 3, 1)]).end.lightpaths.map(each => each.fixed)
    == [true, false, false]
}

test "a plan isn't complete while a lightpath could leave a fixed one's channel for a spare one" {
  lightpaths = [path("f", 1, 2, 4), path("m", 2, 4, 4), path("a", 3, 1, 1), path("b", 1, 3, 2)]
  plan = Plan(Ring(fixing(Occupancy { nodes: 4, channels: 4, lightpaths }, ["f"])))
  with_spare = plan.followed_by([move(3, 2, 1)])
  expect with_spare.as_complete() is none
  expect with_spare.followed_by([move(1, 4, 2)]).as_complete() is not none

  // A plan that starts there has no channel to spare.
  expect Plan(with_spare.end).as_complete() is not none
}
