// A ring on which no two lightpaths clash. Only this module can make or change one.
import ./arcs {
  arc_of, blocker, crosses, fits, is_free, share_a_link, shared_link, shared_link_is_exact,
}
import ./occupancy {
  Channel, Lightpath, Lightpaths, Node, NodeCount, Occupancy, max_channels, max_lightpaths,
}
import ./retune { Retune, after, during, is_hitless }

pub spec fn has_no_clash(nodes: Int, paths: [Lightpath]) -> Bool {
  every i in 0..paths.size {
    every j in 0..i {
      if paths[i].channel == paths[j].channel { not share_a_link(nodes, paths[i], paths[j]) }
    }
  }
}

// Plans name lightpaths by id, so a repeated id would send field staff to the wrong one.
pub spec fn has_distinct_ids(paths: [Lightpath]) -> Bool {
  every i in 0..paths.size {
    every j in 0..i { paths[i].id != paths[j].id }
  }
}

// Whether these could all be lit on a real ring.
pub spec fn are_real(nodes: Int, channels: Int, paths: [Lightpath]) -> Bool {
  (every path in paths { fits(nodes, channels, path) })
    and has_no_clash(nodes, paths)
    and has_distinct_ids(paths)
}

// Whether this could be a real ring's occupancy.
pub spec fn is_real(posted: Occupancy) -> Bool {
  are_real(posted.nodes, posted.channels, posted.lightpaths)
}

// Why an occupancy can't be a real ring's. Lightpaths are named by their place in its list.
pub type Flaw =
  | duplicate_id(path: Size)
  | no_such_node(path: Size)
  | same_endpoints(path: Size)
  | no_such_channel(path: Size)
  | clash(path: Size, other: Size, link: Node)

pub type Ring {
  pub readonly nodes: NodeCount,
  pub readonly channels: Channel,
  pub readonly lightpaths: Lightpaths,
}
  claim every path in @lightpaths { fits(@nodes, @channels, path) }
  claim has_no_clash(@nodes, @lightpaths)
  claim has_distinct_ids(@lightpaths)

pub fn Ring.new(posted: Occupancy) -> Ring fails Flaw {
  claim succeeds == is_real(posted)
  claim if succeeds {
    result.nodes == posted.nodes
      and result.channels == posted.channels
      and result.lightpaths == posted.lightpaths
  }

  Occupancy { nodes, channels, lightpaths, .. } = posted
  if first_repeated_id(lightpaths) is some(i) { fail Flaw.duplicate_id(i) }
  for i, path in lightpaths {
    if path.from > nodes or path.to > nodes { fail Flaw.no_such_node(i) }
    if path.from == path.to { fail Flaw.same_endpoints(i) }
    if path.channel > channels { fail Flaw.no_such_channel(i) }
  }

  for i, path in lightpaths {
    if blocker(nodes, channels, lightpaths[..i], path, path.channel) is some((other, link)) {
      fail Flaw.clash(i, other, link)
    }
  }

  Ring { nodes, channels, lightpaths }
}

pub fn Ring.occupancy(self) -> Occupancy {
  Occupancy { nodes: @nodes, channels: @channels, lightpaths: @lightpaths }
}

// The order in which lit lightpaths are listed doesn't make it another ring.
pub spec fn is_same_ring(a: Occupancy, b: Occupancy) -> Bool {
  a.nodes == b.nodes
    and a.channels == b.channels
    and is_permutation(a.lightpaths, b.lightpaths)
    and a.wanted == b.wanted
}

pub spec fn is_in_id_order(paths: [Lightpath]) -> Bool { paths.sorted((a, b) => a.id < b.id) }

pub fn Ring.in_id_order(self) -> Ring {
  claim is_same_ring(result.occupancy(), @occupancy()) and is_in_id_order(result.lightpaths)

  var lightpaths = @lightpaths
  lightpaths.sort_by(path => path.id[..])
  Ring { nodes: @nodes, channels: @channels, lightpaths }
}

fn first_repeated_id(paths: Lightpaths) -> Size? {
  claim (result is none) == has_distinct_ids(paths)

  var places = Map<Text, Size>()
  for i, path in paths {
    invariant every j in 0..i { places.get(paths[j].id) == j }
    invariant every id, j in places { j < i and paths[j].id == id }

    if places.has(path.id) { return i }
    places[path.id] = i
  }

  none
}

// Returns false, and changes nothing, unless the retune is hitless.
pub fn Ring.retune(edit self, step: Retune) -> Bool {
  claim result == is_hitless(@nodes, @channels, old @lightpaths, step)
  claim @lightpaths == if result { after(old @lightpaths, step) } else { old @lightpaths }
  claim @nodes == old @nodes and @channels == old @channels
  claim if result { has_no_clash(@nodes, during(old @lightpaths, step)) }

  path = @lightpaths.get(step.path) else return false
  if step.release != path.channel or step.light > @channels { return false }
  if blocker(@nodes, @channels, @lightpaths, path, step.light) is not none { return false }
  @lightpaths[step.path].channel = step.light
  true
}

pub fn Ring.could_hold(self, path: Lightpath) -> Bool {
  claim result == fits(@nodes, @channels, path)

  path.from <= @nodes and path.to <= @nodes and path.from != path.to and path.channel <= @channels
}

// Lights another lightpath. Returns false, and changes nothing, if the ring couldn't have it.
pub fn Ring.add(edit self, path: Lightpath) -> Bool {
  claim @lightpaths == if result { old @lightpaths + [path] } else { old @lightpaths }
  claim @nodes == old @nodes and @channels == old @channels

  if not @could_hold(path) or @lightpaths.size == max_lightpaths { return false }
  if @lightpaths.any(other => other.id == path.id) { return false }
  if blocker(@nodes, @channels, @lightpaths, path, path.channel) is not none { return false }
  @lightpaths.push(path)
  true
}

pub spec fn has_free_channel(
  nodes: Int,
  channels: Int,
  paths: [Lightpath],
  path: Lightpath,
) -> Bool {
  any channel in 1..=channels { is_free(nodes, paths, path, channel) }
}

pub spec fn is_lowest_free_channel(
  nodes: Int,
  channels: Int,
  paths: [Lightpath],
  path: Lightpath,
  channel: Int,
) -> Bool {
  1 <= channel <= channels
    and is_free(nodes, paths, path, channel)
    and not has_free_channel(nodes, channel - 1, paths, path)
}

pub fn Ring.lowest_free_channel(self, path: Lightpath) -> Channel? {
  proved require fits(@nodes, @channels, path)
  claim match result {
    some(channel) => is_lowest_free_channel(@nodes, @channels, @lightpaths, path, channel)
    none => not has_free_channel(@nodes, @channels, @lightpaths, path)
  }

  is_held = @held_on_arc(path, up_to: @channels)
  for channel in 1..@channels + 1 {
    if not is_held[channel] { return channel }
  }

  none
}

// Whether every channel is taken on this link.
spec fn is_full(nodes: Int, channels: Int, paths: [Lightpath], link: Int) -> Bool {
  every channel in 1..=channels {
    any path in paths { path.channel == channel and crosses(nodes, path, link) }
  }
}

pub spec fn has_full_link(nodes: Int, channels: Int, paths: [Lightpath], path: Lightpath) -> Bool {
  any link in 1..=nodes {
    crosses(nodes, path, link) and is_full(nodes, channels, paths, link)
  }
}

// Whether this is the lowest-numbered full link of `path`'s arc.
pub spec fn is_first_full_link(
  nodes: Int,
  channels: Int,
  paths: [Lightpath],
  path: Lightpath,
  link: Int,
) -> Bool {
  1 <= link <= nodes
    and crosses(nodes, path, link)
    and is_full(nodes, channels, paths, link)
    and every lower in 1..link {
      not (crosses(nodes, path, lower) and is_full(nodes, channels, paths, lower))
    }
}

pub fn Ring.first_full_link(self, path: Lightpath) -> Node? {
  proved require fits(@nodes, @channels, path)
  claim match result {
    some(link) => is_first_full_link(@nodes, @channels, @lightpaths, path, link)
    none => not has_full_link(@nodes, @channels, @lightpaths, path)
  }

  for link in 1..@nodes + 1 {
    if arc_of(path).has(link) and @is_full_at(link) { return link }
  }

  none
}

fn Ring.is_full_at(self, link: Node) -> Bool {
  proved require link <= @nodes
  claim result == is_full(@nodes, @channels, @lightpaths, link)

  var is_taken = List.filled(@channels + 1, false)
  for i, path in @lightpaths {
    invariant every channel in 1..=@channels {
      is_taken[channel] == any other in @lightpaths[..i] {
        other.channel == channel and crosses(@nodes, other, link)
      }
    }

    if arc_of(path).has(link) { is_taken[path.channel] = true }
  }

  for channel in 1..@channels + 1 {
    if not is_taken[channel] { return false }
  }

  true
}

pub spec fn distinct_channels(paths: [Lightpath]) -> Int {
  range_list(1, max_channels + 1).count(channel => any path in paths { path.channel == channel })
}

pub fn Ring.channels_used(self) -> Int {
  claim result == distinct_channels(@lightpaths)

  var used = 0
  for channel in 1..max_channels + 1 {
    if @lightpaths.any(path => path.channel == channel) { used += 1 }
  }

  used
}

// No movable lightpath has a lower channel free on its arc. But if the ring may be on no more
// channels than it is, one that shares a fixed lightpath's channel can't take an unused one.
pub spec fn is_packed(nodes: Int, paths: [Lightpath], max_channels_used: Int) -> Bool {
  has_spare = distinct_channels(paths) < max_channels_used
  every path in paths {
    path.fixed or is_on_lowest_channel(nodes, paths, path, has_spare)
  }
}

spec fn is_on_lowest_channel(
  nodes: Int,
  paths: [Lightpath],
  path: Lightpath,
  has_spare: Bool,
) -> Bool {
  shares_with_fixed = any other in paths { other.fixed and other.channel == path.channel }
  every lower in 1..path.channel {
    not is_free(nodes, paths, path, lower)
      or (shares_with_fixed and not has_spare and every other in paths { other.channel != lower })
  }
}

pub fn Ring.has_room_below(self, max_channels_used: Int) -> Bool {
  claim result == not is_packed(@nodes, @lightpaths, max_channels_used)

  has_spare = @channels_used() < max_channels_used
  var is_used = List.filled(@channels + 1, false)
  for path in @lightpaths { is_used[path.channel] = true }
  for path in @lightpaths {
    if not path.fixed and @could_move_down(path, has_spare, is_used) { return true }
  }

  false
}

fn Ring.could_move_down(self, path: Lightpath, has_spare: Bool, is_used: [Bool]) -> Bool {
  proved require fits(@nodes, @channels, path), is_used.size == @channels + 1
  proved require every channel in 1..=@channels {
    is_used[channel] == any other in @lightpaths { other.channel == channel }
  }

  claim result == not is_on_lowest_channel(@nodes, @lightpaths, path, has_spare)

  may_take_unused =
    has_spare or not @lightpaths.any(other => other.fixed and other.channel == path.channel)
  is_held = @held_on_arc(path, up_to: path.channel)
  for lower in 1..path.channel {
    if not is_held[lower] and (may_take_unused or is_used[lower]) { return true }
  }

  false
}

// By channel, whether it's held anywhere on `path`'s arc.
fn Ring.held_on_arc(self, path: Lightpath, up_to: Channel) -> List<Bool> {
  proved require fits(@nodes, @channels, path)
  claim result.size == up_to + 1
  claim every channel in 1..=up_to {
    result[channel] == not is_free(@nodes, @lightpaths, path, channel)
  }

  var is_held = List.filled(up_to + 1, false)
  for other in @lightpaths {
    proof shared_link_is_exact(@nodes, @channels, path, other)
    if other.channel <= up_to and shared_link(path, other) is not none {
      is_held[other.channel] = true
    }
  }

  is_held
}

// So with none fixed, the channels above those that are in use are free all the way round.
pub proof fn a_packed_ring_has_no_gaps(
  nodes: Int,
  paths: [Lightpath],
  max_channels_used: Int,
  path: Lightpath,
) {
  require is_packed(nodes, paths, max_channels_used), paths.has(path)
  require every other in paths { not other.fixed }
  claim every lower in 1..path.channel { not is_free(nodes, paths, path, lower) }
  claim path.channel <= distinct_channels(paths)

  prove every channel in 1..=path.channel {
    any other in paths { other.channel == channel }
  }

  prove range_list(1, path.channel + 1)
      .count(channel => any other in paths { other.channel == channel })
    == path.channel
}

// Whether some channel could be emptied just by moving its lightpaths to others that are in use,
// and no higher than the highest movable lightpath. They share no link, so they'd never be in each
// other's way.
pub spec fn has_needless_channel(nodes: Int, paths: [Lightpath]) -> Bool {
  any holder in paths { can_be_emptied(nodes, paths, holder.channel) }
}

spec fn can_be_emptied(nodes: Int, paths: [Lightpath], channel: Int) -> Bool {
  every path in paths {
    if path.channel == channel {
      not path.fixed and fits_on_a_used_channel(nodes, paths, path)
    }
  }
}

spec fn fits_on_a_used_channel(nodes: Int, paths: [Lightpath], path: Lightpath) -> Bool {
  any other in paths {
    is_free(nodes, paths, path, other.channel) and has_movable_from(paths, other.channel)
  }
}

// Whether a movable lightpath is on this channel or a higher one.
spec fn has_movable_from(paths: [Lightpath], channel: Int) -> Bool {
  any path in paths { not path.fixed and path.channel >= channel }
}

// Returns 0 if none is movable.
fn Ring.top_movable(self) -> Int {
  claim every channel: Channel {
    (channel <= result) == has_movable_from(@lightpaths, channel)
  }

  var top = 0
  for path in @lightpaths {
    if not path.fixed { top = max(top, path.channel) }
  }

  top
}

pub fn Ring.could_free_a_channel(self) -> Bool {
  claim result == has_needless_channel(@nodes, @lightpaths)

  for channel in 1..@channels + 1 {
    invariant every path in @lightpaths {
      if path.channel < channel { not can_be_emptied(@nodes, @lightpaths, path.channel) }
    }

    if @lightpaths.any(path => path.channel == channel) and @could_empty(channel) { return true }
  }

  false
}

fn Ring.could_empty(self, channel: Channel) -> Bool {
  claim result == can_be_emptied(@nodes, @lightpaths, channel)

  top = @top_movable()
  for path in @lightpaths {
    if path.channel != channel { continue }
    if path.fixed { return false }
    is_held = @held_on_arc(path, up_to: @channels)
    if @lightpaths.all(other => is_held[other.channel] or other.channel > top) { return false }
  }

  true
}

// How many lightpaths cross a link.
pub spec fn load(nodes: Int, paths: [Lightpath], link: Int) -> Int {
  paths.count(path => crosses(nodes, path, link))
}

// Whether `peak` is the load on the busiest link.
pub spec fn is_peak_load(nodes: Int, paths: [Lightpath], peak: Int) -> Bool {
  (every link in 1..=nodes { load(nodes, paths, link) <= peak })
    and any link in 1..=nodes { load(nodes, paths, link) == peak }
}

pub fn Ring.peak_load(self) -> Int {
  claim is_peak_load(@nodes, @lightpaths, result)

  var peak = 0
  for link in 1..@nodes + 1 {
    invariant every earlier in 1..link { load(@nodes, @lightpaths, earlier) <= peak }
    invariant if link == 1 {
      peak == 0
    } else {
      any earlier in 1..link { load(@nodes, @lightpaths, earlier) == peak }
    }

    peak = max(peak, @lightpaths.count(path => arc_of(path).has(link)))
  }

  peak
}

// The lightpaths on one link all have different channels.
pub proof fn each_on_a_link_needs_a_channel(nodes: Int, paths: [Lightpath], link: Int) {
  require 1 <= link <= nodes, has_no_clash(nodes, paths)
  claim load(nodes, paths, link) <= distinct_channels(paths)

  on_link = paths.filter(path => crosses(nodes, path, link))
  used =
    range_list(1, max_channels + 1).filter(channel => any path in paths { path.channel == channel })
  prove every path in on_link { used.has(Int(path.channel)) } by {
    prove range_list(1, max_channels + 1)[path.channel - 1] == path.channel
  }

  pigeonhole(on_link, path => Int(path.channel), used)
}
