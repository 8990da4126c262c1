// What has to be true of a ring before its repack is done: no movable lightpath could go straight
// down, and no channel could be emptied directly.
import ./arcs { fits, is_free }
import ./occupancy { Channel, Lightpath }
import ./ring { Ring, distinct_channels }
import ./vacancy { held_on_arc }

// No movable lightpath has a lower channel free on its arc. But if the ring may be on no more
// channels than it is, one that shares a fixed lightpath's channel can't take an unused one.
pub spec fn is_packed(nodes: Int, paths: [Lightpath], max_channels_used: Int) -> Bool {
  has_spare = distinct_channels(paths) < max_channels_used
  every path in paths {
    path.fixed or is_on_lowest_channel(nodes, paths, path, has_spare)
  }
}

spec fn is_on_lowest_channel(
  nodes: Int,
  paths: [Lightpath],
  path: Lightpath,
  has_spare: Bool,
) -> Bool {
  shares_with_fixed = any other in paths { other.fixed and other.channel == path.channel }
  every lower in 1..path.channel {
    not is_free(nodes, paths, path, lower)
      or (shares_with_fixed and not has_spare and every other in paths { other.channel != lower })
  }
}

pub fn could_move_any_down(ring: Ring, max_channels_used: Int) -> Bool {
  claim result == not is_packed(ring.nodes, ring.lightpaths, max_channels_used)

  has_spare = ring.channels_used() < max_channels_used
  var is_used = List.filled(ring.channels + 1, false)
  for path in ring.lightpaths { is_used[path.channel] = true }
  for path in ring.lightpaths {
    if not path.fixed and could_move_down(ring, path, has_spare, is_used) { return true }
  }

  false
}

fn could_move_down(ring: Ring, path: Lightpath, has_spare: Bool, is_used: [Bool]) -> Bool {
  proved require fits(ring.nodes, ring.channels, path), is_used.size == ring.channels + 1
  proved require every channel in 1..=ring.channels {
    is_used[channel] == any other in ring.lightpaths { other.channel == channel }
  }

  claim result == not is_on_lowest_channel(ring.nodes, ring.lightpaths, path, has_spare)

  may_take_unused =
    has_spare or not ring.lightpaths.any(other => other.fixed and other.channel == path.channel)
  is_held = held_on_arc(ring, path, up_to: path.channel)
  for lower in 1..path.channel {
    if not is_held[lower] and (may_take_unused or is_used[lower]) { return true }
  }

  false
}

// So with none fixed, the channels above those that are in use are free all the way round.
pub proof fn a_packed_ring_has_no_gaps(
  nodes: Int,
  paths: [Lightpath],
  max_channels_used: Int,
  path: Lightpath,
) {
  require is_packed(nodes, paths, max_channels_used), paths.has(path)
  require every other in paths { not other.fixed }
  claim every lower in 1..path.channel { not is_free(nodes, paths, path, lower) }
  claim path.channel <= distinct_channels(paths)

  prove every channel in 1..=path.channel {
    any other in paths { other.channel == channel }
  }

  prove range_list(1, path.channel + 1)
      .count(channel => any other in paths { other.channel == channel })
    == path.channel
}

// Whether some channel could be emptied just by moving its lightpaths to others that are in use,
// and no higher than the highest movable lightpath. They share no link, so they'd never be in each
// other's way.
pub spec fn has_needless_channel(nodes: Int, paths: [Lightpath]) -> Bool {
  any holder in paths { can_be_emptied(nodes, paths, holder.channel) }
}

spec fn can_be_emptied(nodes: Int, paths: [Lightpath], channel: Int) -> Bool {
  every path in paths {
    if path.channel == channel {
      not path.fixed and fits_on_a_used_channel(nodes, paths, path)
    }
  }
}

spec fn fits_on_a_used_channel(nodes: Int, paths: [Lightpath], path: Lightpath) -> Bool {
  any other in paths {
    is_free(nodes, paths, path, other.channel) and has_movable_from(paths, other.channel)
  }
}

// Whether a movable lightpath is on this channel or a higher one.
spec fn has_movable_from(paths: [Lightpath], channel: Int) -> Bool {
  any path in paths { not path.fixed and path.channel >= channel }
}

// Returns 0 if none is movable.
fn top_movable(ring: Ring) -> Int {
  claim every channel: Channel {
    (channel <= result) == has_movable_from(ring.lightpaths, channel)
  }

  var top = 0
  for path in ring.lightpaths {
    if not path.fixed { top = max(top, path.channel) }
  }

  top
}

pub fn could_free_a_channel(ring: Ring) -> Bool {
  claim result == has_needless_channel(ring.nodes, ring.lightpaths)

  for channel in 1..ring.channels + 1 {
    invariant every path in ring.lightpaths {
      if path.channel < channel {
        not can_be_emptied(ring.nodes, ring.lightpaths, path.channel)
      }
    }

    if ring.lightpaths.any(path => path.channel == channel) and could_empty(ring, channel) {
      return true
    }
  }

  false
}

fn could_empty(ring: Ring, channel: Channel) -> Bool {
  claim result == can_be_emptied(ring.nodes, ring.lightpaths, channel)

  top = top_movable(ring)
  for path in ring.lightpaths {
    if path.channel != channel { continue }
    if path.fixed { return false }
    is_held = held_on_arc(ring, path, up_to: ring.channels)
    if ring.lightpaths.all(other => is_held[other.channel] or other.channel > top) { return false }
  }

  true
}
