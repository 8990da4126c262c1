// A ring's occupancy as an operator posts it, and what it means for a lightpath to cross a link.
//
// Nodes are numbered clockwise from 1. Link n joins node n to the next one, so the last link joins
// the last node to node 1.
import json { Json }

pub const max_nodes = 64
pub const max_channels = 512
pub const max_lightpaths = 4096

pub type Node = Int where 1 <= it <= max_nodes
pub type NodeCount = Int where 2 <= it <= max_nodes
pub type Channel = Int where 1 <= it <= max_channels
pub type Name = Text where 1 <= it.size <= 64
pub type Direction = clockwise | counterclockwise

pub data Lightpath { id: Name, from: Node, to: Node, direction: Direction, channel: Channel }

pub type Lightpaths = List<Lightpath> where it.size <= max_lightpaths

// The ring's channels are numbered from 1 to `channels`.
pub data Occupancy { nodes: NodeCount, channels: Channel, lightpaths: Lightpaths }
pub Occupancy is Json
