// A slow model of a ring, written from the specification's words. It calls none of the program's
// code.
import ./occupancy { Channel, Direction, Lightpath, Node }

pub fn path(
  id: Str,
  from: Node,
  to: Node,
  channel: Channel,
  direction: Direction = :clockwise,
) -> Lightpath {
  Lightpath { id, from, to, direction, channel }
}

// Walks from one endpoint to the other, and lists the links on the way.
pub fn links_of(nodes: Int, lightpath: Lightpath) -> List<Int> {
  var links = List<Int>(), at: Int = lightpath.from
  while at != lightpath.to {
    if lightpath.direction is :clockwise {
      links.push(at)
      at = if at == nodes { 1 } else { at + 1 }
    } else {
      at = if at == 1 { nodes } else { at - 1 }
      links.push(at)
    }
  }

  links
}

// Which channels are lit on which links.
pub type Fiber { nodes: Int, lit: Set<(Int, Int)> = Set() }

pub fn Fiber.new(nodes: Int) -> Fiber { Fiber { nodes } }

pub fn Fiber.is_free(self, lightpath: Lightpath, channel: Int) -> Bool {
  links_of(@nodes, lightpath).all(link => not @lit.has((link, channel)))
}

// Returns false if the channel is already lit on part of the arc.
pub fn Fiber.light(edit self, lightpath: Lightpath, channel: Int) -> Bool {
  if not @is_free(lightpath, channel) { return false }
  for link in links_of(@nodes, lightpath) { @lit.add((link, channel)) }
  true
}
