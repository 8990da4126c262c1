// Guesses how many retunes it would take to move each lightpath, to steer the searches for room.
import ./occupancy { Channel }
import ./workspace { Workspace }

// The cost of moving a lightpath that can't be moved, or of clearing a channel that's reserved.
pub const impossible = 1_000_000

// By lightpath, how many retunes it would take to move it if no retune affected another. Also
// returns the effort that this took.
pub fn estimate_costs(space: Workspace) -> (List<Int>, Int) {
  var costs = space.layout.arcs.map(_ => impossible), to_visit = Set<Channel>(), effort = 0
  var by_arc = Map<u64, List<Size>>()  // Lightpaths with the same arc cost the same.
  for path, arc in space.layout.arcs { by_arc.get_or_insert(arc, []).push(path) }
  for channel in 1..=space.layout.channels { to_visit.add(channel) }
  while not to_visit.is_empty() {
    for channel in replace(edit to_visit, Set()) {
      for arc, paths in by_arc {
        if costs[paths[0]] == 1 { continue }
        effort += 1 + space.layout.holders_of(channel).size
        cost = 1 + cost_to_clear(space, costs, arc, channel)
        if cost >= costs[paths[0]] { continue }
        for path in paths {
          costs[path] = cost
          to_visit.add(space.layout.channel_of[path])
        }
      }
    }
  }

  (costs, effort + costs.size)
}

pub fn cost_to_clear(space: Workspace, costs: [Int], arc: u64, channel: Channel) -> Int {
  if space.is_reserved(arc, channel) { return impossible }
  space.layout.holders_of(channel)
    .sum(holder => if space.layout.arcs[holder] & arc != 0 { costs[holder] } else { 0 })
}
