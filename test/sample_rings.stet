// Rings that are written out by hand, for both the tests in src/ and the scripts here.
import json
import /src/occupancy {
  Channel, Direction, Lightpath, NewLightpath, NewLightpaths, Node, Occupancy, max_channels,
  max_nodes,
}

pub fn path(
  id: Str,
  from: Node,
  to: Node,
  channel: Channel,
  direction: Direction = :clockwise,
) -> Lightpath {
  Lightpath { id, from, to, direction, channel }
}

pub fn want(id: Str, from: Node, to: Node, direction: Direction = :clockwise) -> NewLightpath {
  NewLightpath { id, from, to, direction }
}

// Returns the ring with just these of its lightpaths fixed.
pub fn fixing(posted: Occupancy, ids: [Str]) -> Occupancy {
  var marked = copy posted
  for edit lightpath in marked.lightpaths { lightpath.fixed = ids.has(lightpath.id) }
  marked
}

pub const empty_ring = Occupancy { nodes: 2, channels: 1, lightpaths: [] }

// README.md's ring "north". "a" and "b" share link 2, and "c" crosses only link 4.
pub const north_json = """
  \{"nodes":4,"channels":8,"lightpaths":[
    \{"id":"a","from":1,"to":3,"direction":"clockwise","channel":1},
    \{"id":"b","from":4,"to":2,"direction":"counterclockwise","channel":5},
    \{"id":"c","from":4,"to":1,"direction":"clockwise","channel":8}]}
  """

pub fn north_ring() -> Occupancy { json.decode<Occupancy>(north_json) }

// README.md's ring "south", on which 1 to 3 has no channel free until "b" moves down.
pub fn south_ring(wanted: NewLightpaths?) -> Occupancy {
  lightpaths = [path("a", 4, 2, 1), path("b", 2, 3, 2), path("c", 4, 1, 2)]
  Occupancy { nodes: 4, channels: 2, lightpaths, wanted }
}

// A ring that wants "x", which has a channel once "r" has made way for "q".
pub fn needing_a_chain() -> Occupancy {
  lightpaths = [
    path("p", 1, 3, 1),
    path("q", 3, 1, 3),
    path("r", 4, 1, 1),
    path("s", 2, 4, 2),
    path("t", 1, 2, 3),
  ]
  Occupancy { nodes: 4, channels: 3, lightpaths, wanted: [want("x", 2, 1)] }
}

// A ring on which "x" can come down to channel 1 once "a" has moved up to 2.
pub fn a_blocking_x() -> Occupancy {
  lightpaths = [
    path("a", 1, 3, 1),
    path("b", 4, 6, 2),
    path("g", 6, 1, 3),
    path("h", 6, 1, 1),
    path("x", 2, 5, 3),
  ]
  fixing(Occupancy { nodes: 6, channels: 3, lightpaths }, ["b", "g", "h"])
}

// Returns the ring with this many more channels. Each has a fixed lightpath on link 1, and a
// movable one on all the others.
pub fn under_stuck_pairs(posted: Occupancy, count: Int) -> Occupancy {
  var taller = Occupancy { ..posted, channels: posted.channels + count }
  for channel in posted.channels + 1..=taller.channels {
    taller.lightpaths.push(Lightpath { ..path("f{channel}", 1, 2, channel), fixed: true })
    taller.lightpaths.push(path("m{channel}", 2, 1, channel))
  }

  taller
}

// Returns a ring that needs no retunes. Its lightpaths each cross one link, and are numbered
// from 0.
pub fn packed_ring(size: Size, id_size: Size = 1) -> Occupancy {
  lightpaths = List.filled_by(size, i => {
    path(i.zero_pad(id_size), i % max_nodes + 1, (i + 1) % max_nodes + 1, i / max_nodes + 1)
  })

  Occupancy { nodes: max_nodes, channels: max_channels, lightpaths }
}
