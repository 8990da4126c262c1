// A step of a plan, and what it does to the lightpaths that are lit.
import ./arcs { is_free }
import ./occupancy { Channel, Lightpath }

// One make-before-break retune: the lightpath at this place in the ring's list lights one channel,
// and then releases the other. The next retune starts only after that.
pub data Retune { path: Size, light: Channel, release: Channel }

pub spec fn is_hitless(nodes: Int, channels: Int, paths: [Lightpath], step: Retune) -> Bool {
  step.path < paths.size
    and step.release == paths[step.path].channel
    and step.light <= channels
    and is_free(nodes, paths, paths[step.path], step.light)
}

// What's lit between a retune's lighting and its release.
pub spec fn during(paths: [Lightpath], step: Retune) -> [Lightpath] {
  path = paths.get(step.path) else return paths
  paths + [Lightpath { ..path, channel: step.light }]
}

// What's lit after its release.
pub spec fn after(paths: [Lightpath], step: Retune) -> [Lightpath] {
  path = paths.get(step.path) else return paths
  paths[..step.path] + [Lightpath { ..path, channel: step.light }] + paths[step.path + 1..]
}
