// How busy a ring's links are, which limits how few channels any plan can end on.
import ./arcs { arc_of, crosses }
import ./occupancy { Lightpath, max_channels }
import ./ring { Ring, distinct_channels, has_no_clash }

// How many lightpaths cross a link.
pub spec fn load(nodes: Int, paths: [Lightpath], link: Int) -> Int {
  paths.count(path => crosses(nodes, path, link))
}

// Whether `peak` is the load on the busiest link.
pub spec fn is_peak_load(nodes: Int, paths: [Lightpath], peak: Int) -> Bool {
  (every link in 1..=nodes { load(nodes, paths, link) <= peak })
    and any link in 1..=nodes { load(nodes, paths, link) == peak }
}

pub fn peak_load(ring: Ring) -> Int {
  claim is_peak_load(ring.nodes, ring.lightpaths, result)

  var peak = 0
  for link in 1..ring.nodes + 1 {
    invariant every earlier in 1..link { load(ring.nodes, ring.lightpaths, earlier) <= peak }
    invariant if link == 1 {
      peak == 0
    } else {
      any earlier in 1..link { load(ring.nodes, ring.lightpaths, earlier) == peak }
    }

    peak = max(peak, ring.lightpaths.count(path => arc_of(path).has(link)))
  }

  peak
}

// The lightpaths on one link all have different channels.
pub proof fn each_on_a_link_needs_a_channel(nodes: Int, paths: [Lightpath], link: Int) {
  require 1 <= link <= nodes, has_no_clash(nodes, paths)
  claim load(nodes, paths, link) <= distinct_channels(paths)

  on_link = paths.filter(path => crosses(nodes, path, link))
  used =
    range_list(1, max_channels + 1).filter(channel => any path in paths { path.channel == channel })
  prove every path in on_link { used.has(Int(path.channel)) } by {
    prove range_list(1, max_channels + 1)[path.channel - 1] == path.channel
  }

  pigeonhole(on_link, path => Int(path.channel), used)
}
