// Puts moves in an order in which each one's channel is free before it starts.
import ./layout { Layout }
import ./occupancy { Channel }
import ./retune { Retune }

// Returns retunes that bring each lightpath to its target. Where lightpaths wait for each other,
// one of them is parked on a spare channel for a while. Returns none if there's nowhere to park.
pub fn sequence(take layout: Layout, targets: [Channel]) -> List<Retune>? {
  var steps = List<Retune>(), waiting = List<Size>()
  for path, target in targets {
    if layout.channel_of[path] != target { waiting.push(path) }
  }

  while not waiting.is_empty() {
    if waiting.find_where(path => layout.is_free(path, targets[path])) is some(at) {
      path = waiting.remove(at)
      steps.push(layout.retune(path, targets[path]))
    } else {
      (path, spare) = try place_to_park(layout, targets, waiting)
      steps.push(layout.retune(path, spare))
    }
  }

  steps
}

// Returns a lightpath that's in another's way, and a channel where it would be in nobody's. So none
// is parked twice. The one that most others are waiting for goes first.
fn place_to_park(layout: Layout, targets: [Channel], waiting: [Size]) -> (Size, Channel)? {
  var wanted = List.filled(layout.channels + 1, u64(0)), blocked_by = Map<Size, Int>()
  for path in waiting {
    wanted[targets[path]] |= layout.arcs[path]
    for blocker in layout.blockers(layout.arcs[path], targets[path]) {
      blocked_by.increment(blocker)
    }
  }

  for blocker in blocked_by.entry_list().sorted_by(entry => -entry.value) {
    path = blocker.key
    for channel in 1..=layout.channels {
      is_unwanted = wanted[channel] & layout.arcs[path] == 0
      if is_unwanted and layout.is_free(path, channel) { return (path, channel) }
    }
  }

  none
}
