// A ring's occupancy as an operator posts it, and the limits on its size.
import json { Json }

pub const max_nodes = 64
pub const max_channels = 512
pub const max_lightpaths = 4096  // lit and wanted together
pub const max_wanted = 16

pub type Node = Int where 1 <= it <= max_nodes
pub type NodeCount = Int where 2 <= it <= max_nodes
pub type Channel = Int where 1 <= it <= max_channels
pub type Name = Text where 1 <= it.size <= 64
pub type Direction = clockwise | counterclockwise

pub data Lightpath {
  id: Name,
  from: Node,
  to: Node,
  direction: Direction,
  channel: Channel,
  fixed: Bool = false,  // It can't be retuned. The others are movable.
}

// A job is found by a hash of this JSON. Leaving out a false `fixed` keeps that the same for the
// jobs that were saved before the field existed.
pub Lightpath is Json { omits_defaults = true }

pub type Lightpaths = List<Lightpath> where it.size <= max_lightpaths

// A lightpath that's wanted, and has no channel yet.
pub data NewLightpath { id: Name, from: Node, to: Node, direction: Direction }

pub fn NewLightpath.on(self, channel: Channel) -> Lightpath {
  Lightpath { id: @id, from: @from, to: @to, direction: @direction, channel }
}

// For questions about its arc, to which the channel makes no difference.
pub fn NewLightpath.route(self) -> Lightpath { @on(1) }

pub type NewLightpaths = List<NewLightpath> where 1 <= it.size <= max_wanted

// The ring's channels are numbered from 1 to `channels`.
pub data Occupancy {
  nodes: NodeCount,
  channels: Channel,
  lightpaths: Lightpaths,
  wanted: NewLightpaths? = none,  // most important first
}

pub Occupancy is Json { null_is_none = false }

pub fn Occupancy.new_lightpaths(self) -> [NewLightpath] {
  if @wanted is some(wanted) { wanted } else { [] }
}

pub fn Occupancy.lightpath_count(self) -> Size { @lightpaths.size + @new_lightpaths().size }

pub fn Occupancy.without_wanted(self) -> Occupancy { Occupancy { ..self, wanted: none } }
