// A ring that could be real: each lightpath fits it, none clash, and no two have the same id. Only
// this module can make or change one.
import ./arcs { blocker, fits, share_a_link }
import ./occupancy {
  Channel, Lightpath, Lightpaths, Node, NodeCount, Occupancy, max_channels, max_lightpaths,
}
import ./retune { Retune, after, during, is_hitless }

pub spec fn has_no_clash(nodes: Int, paths: [Lightpath]) -> Bool {
  every i in 0..paths.size {
    every j in 0..i {
      if paths[i].channel == paths[j].channel { not share_a_link(nodes, paths[i], paths[j]) }
    }
  }
}

// Plans name lightpaths by id, so a repeated id would send field staff to the wrong one.
pub spec fn has_distinct_ids(paths: [Lightpath]) -> Bool {
  every i in 0..paths.size {
    every j in 0..i { paths[i].id != paths[j].id }
  }
}

// Whether these could all be lit on a real ring.
pub spec fn are_real(nodes: Int, channels: Int, paths: [Lightpath]) -> Bool {
  (every path in paths { fits(nodes, channels, path) })
    and has_no_clash(nodes, paths)
    and has_distinct_ids(paths)
}

// Whether this could be a real ring's occupancy.
pub spec fn is_real(posted: Occupancy) -> Bool {
  are_real(posted.nodes, posted.channels, posted.lightpaths)
}

// Why an occupancy can't be a real ring's. Lightpaths are named by their place in its list.
pub type Flaw =
  | duplicate_id(path: Size)
  | no_such_node(path: Size)
  | same_endpoints(path: Size)
  | no_such_channel(path: Size)
  | clash(path: Size, other: Size, link: Node)

pub type Ring {
  pub readonly nodes: NodeCount,
  pub readonly channels: Channel,
  pub readonly lightpaths: Lightpaths,
}
  claim every path in @lightpaths { fits(@nodes, @channels, path) }
  claim has_no_clash(@nodes, @lightpaths)
  claim has_distinct_ids(@lightpaths)

pub fn Ring.new(posted: Occupancy) -> Ring fails Flaw {
  claim succeeds == is_real(posted)
  claim if succeeds {
    result.nodes == posted.nodes
      and result.channels == posted.channels
      and result.lightpaths == posted.lightpaths
  }

  Occupancy { nodes, channels, lightpaths, .. } = posted
  if first_repeated_id(lightpaths) is some(i) { fail Flaw.duplicate_id(i) }
  for i, path in lightpaths {
    if path.from > nodes or path.to > nodes { fail Flaw.no_such_node(i) }
    if path.from == path.to { fail Flaw.same_endpoints(i) }
    if path.channel > channels { fail Flaw.no_such_channel(i) }
  }

  for i, path in lightpaths {
    if blocker(nodes, channels, lightpaths[..i], path, path.channel) is some((other, link)) {
      fail Flaw.clash(i, other, link)
    }
  }

  Ring { nodes, channels, lightpaths }
}

pub fn Ring.occupancy(self) -> Occupancy {
  Occupancy { nodes: @nodes, channels: @channels, lightpaths: @lightpaths }
}

// The order in which lit lightpaths are listed doesn't make it another ring.
pub spec fn is_same_ring(a: Occupancy, b: Occupancy) -> Bool {
  a.nodes == b.nodes
    and a.channels == b.channels
    and is_permutation(a.lightpaths, b.lightpaths)
    and a.wanted == b.wanted
}

pub spec fn is_in_id_order(paths: [Lightpath]) -> Bool { paths.sorted((a, b) => a.id < b.id) }

pub fn Ring.in_id_order(self) -> Ring {
  claim is_same_ring(result.occupancy(), @occupancy()) and is_in_id_order(result.lightpaths)

  var lightpaths = @lightpaths
  lightpaths.sort_by(path => path.id[..])
  Ring { nodes: @nodes, channels: @channels, lightpaths }
}

fn first_repeated_id(paths: Lightpaths) -> Size? {
  claim (result is none) == has_distinct_ids(paths)

  var places = Map<Text, Size>()
  for i, path in paths {
    invariant every j in 0..i { places.get(paths[j].id) == j }
    invariant every id, j in places { j < i and paths[j].id == id }

    if places.has(path.id) { return i }
    places[path.id] = i
  }

  none
}

// Returns false, and changes nothing, unless the retune is hitless.
pub fn Ring.retune(edit self, step: Retune) -> Bool {
  claim result == is_hitless(@nodes, @channels, old @lightpaths, step)
  claim @lightpaths == if result { after(old @lightpaths, step) } else { old @lightpaths }
  claim @nodes == old @nodes and @channels == old @channels
  claim if result { has_no_clash(@nodes, during(old @lightpaths, step)) }

  path = @lightpaths.get(step.path) else return false
  if step.release != path.channel or step.light > @channels { return false }
  if blocker(@nodes, @channels, @lightpaths, path, step.light) is not none { return false }
  @lightpaths[step.path].channel = step.light
  true
}

pub fn Ring.could_hold(self, path: Lightpath) -> Bool {
  claim result == fits(@nodes, @channels, path)

  path.from <= @nodes and path.to <= @nodes and path.from != path.to and path.channel <= @channels
}

// Lights another lightpath. Returns false, and changes nothing, if the ring couldn't have it.
pub fn Ring.add(edit self, path: Lightpath) -> Bool {
  claim @lightpaths == if result { old @lightpaths + [path] } else { old @lightpaths }
  claim @nodes == old @nodes and @channels == old @channels

  if not @could_hold(path) or @lightpaths.size == max_lightpaths { return false }
  if @lightpaths.any(other => other.id == path.id) { return false }
  if blocker(@nodes, @channels, @lightpaths, path, path.channel) is not none { return false }
  @lightpaths.push(path)
  true
}

pub spec fn distinct_channels(paths: [Lightpath]) -> Int {
  range_list(1, max_channels + 1).count(channel => any path in paths { path.channel == channel })
}

pub fn Ring.channels_used(self) -> Int {
  claim result == distinct_channels(@lightpaths)

  var used = 0
  for channel in 1..max_channels + 1 {
    if @lightpaths.any(path => path.channel == channel) { used += 1 }
  }

  used
}
