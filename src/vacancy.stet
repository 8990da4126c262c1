// Which channels are free along an arc, and which of its links are full. A room job's outcomes are
// checked against these.
import ./arcs { arc_of, crosses, fits, is_free, shared_link, shared_link_is_exact }
import ./occupancy { Channel, Lightpath, Node }
import ./ring { Ring }

pub spec fn has_free_channel(
  nodes: Int,
  channels: Int,
  paths: [Lightpath],
  path: Lightpath,
) -> Bool {
  any channel in 1..=channels { is_free(nodes, paths, path, channel) }
}

pub spec fn is_lowest_free_channel(
  nodes: Int,
  channels: Int,
  paths: [Lightpath],
  path: Lightpath,
  channel: Int,
) -> Bool {
  1 <= channel <= channels
    and is_free(nodes, paths, path, channel)
    and not has_free_channel(nodes, channel - 1, paths, path)
}

pub fn lowest_free_channel(ring: Ring, path: Lightpath) -> Channel? {
  proved require fits(ring.nodes, ring.channels, path)
  claim match result {
    some(channel) =>
      is_lowest_free_channel(ring.nodes, ring.channels, ring.lightpaths, path, channel)
    none => not has_free_channel(ring.nodes, ring.channels, ring.lightpaths, path)
  }

  is_held = held_on_arc(ring, path, up_to: ring.channels)
  for channel in 1..ring.channels + 1 {
    if not is_held[channel] { return channel }
  }

  none
}

// By channel, whether it's held anywhere on `path`'s arc.
pub fn held_on_arc(ring: Ring, path: Lightpath, up_to: Channel) -> List<Bool> {
  proved require fits(ring.nodes, ring.channels, path)
  claim result.size == up_to + 1
  claim every channel in 1..=up_to {
    result[channel] == not is_free(ring.nodes, ring.lightpaths, path, channel)
  }

  var is_held = List.filled(up_to + 1, false)
  for other in ring.lightpaths {
    proof shared_link_is_exact(ring.nodes, ring.channels, path, other)
    if other.channel <= up_to and shared_link(path, other) is not none {
      is_held[other.channel] = true
    }
  }

  is_held
}

// Whether every channel is taken on this link.
spec fn is_full(nodes: Int, channels: Int, paths: [Lightpath], link: Int) -> Bool {
  every channel in 1..=channels {
    any path in paths { path.channel == channel and crosses(nodes, path, link) }
  }
}

pub spec fn has_full_link(nodes: Int, channels: Int, paths: [Lightpath], path: Lightpath) -> Bool {
  any link in 1..=nodes {
    crosses(nodes, path, link) and is_full(nodes, channels, paths, link)
  }
}

// Whether this is the lowest-numbered full link of `path`'s arc.
pub spec fn is_first_full_link(
  nodes: Int,
  channels: Int,
  paths: [Lightpath],
  path: Lightpath,
  link: Int,
) -> Bool {
  1 <= link <= nodes
    and crosses(nodes, path, link)
    and is_full(nodes, channels, paths, link)
    and every lower in 1..link {
      not (crosses(nodes, path, lower) and is_full(nodes, channels, paths, lower))
    }
}

pub fn first_full_link(ring: Ring, path: Lightpath) -> Node? {
  proved require fits(ring.nodes, ring.channels, path)
  claim match result {
    some(link) => is_first_full_link(ring.nodes, ring.channels, ring.lightpaths, path, link)
    none => not has_full_link(ring.nodes, ring.channels, ring.lightpaths, path)
  }

  for link in 1..ring.nodes + 1 {
    if arc_of(path).has(link) and is_full_at(ring, link) { return link }
  }

  none
}

fn is_full_at(ring: Ring, link: Node) -> Bool {
  proved require link <= ring.nodes
  claim result == is_full(ring.nodes, ring.channels, ring.lightpaths, link)

  var is_taken = List.filled(ring.channels + 1, false)
  for i, path in ring.lightpaths {
    invariant every channel in 1..=ring.channels {
      is_taken[channel] == any other in ring.lightpaths[..i] {
        other.channel == channel and crosses(ring.nodes, other, link)
      }
    }

    if arc_of(path).has(link) { is_taken[path.channel] = true }
  }

  for channel in 1..ring.channels + 1 {
    if not is_taken[channel] { return false }
  }

  true
}
