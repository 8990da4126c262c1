// Which links a lightpath crosses, and when another is in its way.
//
// Nodes are numbered clockwise from 1. Link n joins node n to the next one, so the last link joins
// the last node to node 1.
import ./occupancy { Channel, Lightpath, Node, NodeCount }

// How many links there are from one node to another, going clockwise.
spec fn hops(nodes: Int, from: Int, to: Int) -> Int {
  if to >= from { to - from } else { to - from + nodes }
}

// Going clockwise, a lightpath enters link n at node n. Going the other way, it leaves it there.
pub spec fn crosses(nodes: Int, path: Lightpath, link: Int) -> Bool {
  match path.direction {
    :clockwise => hops(nodes, path.from, link) < hops(nodes, path.from, path.to)
    :counterclockwise => 0 < hops(nodes, link, path.from) <= hops(nodes, path.to, path.from)
  }
}

pub spec fn share_a_link(nodes: Int, a: Lightpath, b: Lightpath) -> Bool {
  any link in 1..=nodes { crosses(nodes, a, link) and crosses(nodes, b, link) }
}

pub spec fn fits(nodes: Int, channels: Int, path: Lightpath) -> Bool {
  path.from <= nodes and path.to <= nodes and path.from != path.to and path.channel <= channels
}

// The links from `first` clockwise, up to but not including `end`.
pub data Arc { first: Node, end: Node }

pub fn arc_of(path: Lightpath) -> Arc {
  match path.direction {
    :clockwise => Arc { first: path.from, end: path.to }
    :counterclockwise => Arc { first: path.to, end: path.from }
  }
}

pub fn Arc.has(self, link: Int) -> Bool {
  if @first < @end { @first <= link < @end } else { link >= @first or link < @end }
}

// Returns a link that both lightpaths cross. If there's any, then one of their first links is one.
pub fn shared_link(a: Lightpath, b: Lightpath) -> Node? {
  (arc_a, arc_b) = (arc_of(a), arc_of(b))
  if arc_a.has(arc_b.first) {
    arc_b.first
  } else if arc_b.has(arc_a.first) {
    arc_a.first
  } else {
    none
  }
}

pub proof fn shared_link_is_exact(nodes: Int, channels: Int, a: Lightpath, b: Lightpath) {
  require fits(nodes, channels, a), fits(nodes, channels, b)
  claim (shared_link(a, b) is not none) == share_a_link(nodes, a, b)

  prove if shared_link(a, b) is some(link) { crosses(nodes, a, link) and crosses(nodes, b, link) }
}

// None of `others` holds `channel` on any link of `path`'s arc.
pub spec fn is_free(nodes: Int, others: [Lightpath], path: Lightpath, channel: Int) -> Bool {
  every other in others {
    if other.channel == channel { not share_a_link(nodes, path, other) }
  }
}

// Returns one of `others` that holds `channel` somewhere on `path`'s arc, and the link.
pub fn blocker(
  nodes: NodeCount,
  channels: Channel,
  others: [Lightpath],
  path: Lightpath,
  channel: Channel,
) -> (Size, Node)? {
  proved require fits(nodes, channels, path), every other in others { fits(nodes, channels, other) }
  claim (result is none) == is_free(nodes, others, path, channel)

  for i, other in others {
    proof shared_link_is_exact(nodes, channels, path, other)
    if other.channel == channel and shared_link(path, other) is some(link) { return (i, link) }
  }

  none
}
