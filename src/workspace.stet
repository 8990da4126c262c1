// A room search's scratch copy of a ring. Its layout has the lightpaths that were posted as lit,
// which are the only ones that may move. An arc is a set of bits, as it is there. A fixed
// lightpath's links are reserved from the start, so no search tries to clear them.
import ./layout { Layout }
import ./occupancy { Channel, Node }
import ./retune { Retune }
import ./ring { Ring }

pub type Workspace {
  pub readonly layout: Layout,
  reserved: List<u64>,  // by channel, the links that no lightpath may be moved onto
}

pub fn Workspace.new(ring: Ring) -> Workspace {
  layout = Layout(ring)
  var reserved = List.filled(ring.channels + 1, u64(0))
  for channel in 1..=ring.channels { reserved[channel] = layout.links_fixed(channel) }
  Workspace { layout, reserved }
}

pub fn Workspace.is_reserved(self, arc: u64, channel: Channel) -> Bool {
  @reserved[channel] & arc != 0
}

pub fn Workspace.reserve(edit self, arc: u64, channel: Channel) {
  require not @is_reserved(arc, channel)

  @reserved[channel] |= arc
}

// Keeps the lit lightpaths on the channels that they're using.
pub fn Workspace.reserve_empty_channels(edit self) {
  for channel in 1..=@layout.channels {
    if @layout.is_empty(channel) { @reserved[channel] = u64.max_value() }
  }
}

pub fn Workspace.release(edit self, arc: u64, channel: Channel) { @reserved[channel] &= ~arc }

// How many distinct channels the lightpaths that were posted as lit are on.
pub fn Workspace.channels_used(self) -> Int { @layout.channels_used() }

pub fn Workspace.retune(edit self, path: Size, to: Channel) -> Retune { @layout.retune(path, to) }

fn Workspace.taken(self, channel: Channel) -> u64 {
  @layout.links_lit(channel) | @reserved[channel]
}

pub fn Workspace.is_free(self, arc: u64, channel: Channel) -> Bool { @taken(channel) & arc == 0 }

pub fn Workspace.lowest_free_channel(self, arc: u64) -> Channel? {
  for channel in 1..=@layout.channels {
    if @is_free(arc, channel) { return channel }
  }

  none
}

pub fn Workspace.first_full_link(self, arc: u64) -> Node? {
  var full = arc
  for channel in 1..=@layout.channels { full &= @taken(channel) }
  if full == 0 { none } else { full.trailing_zeros() + 1 }
}

// Returns none if no channel could ever be cleared along the arc.
pub fn Workspace.fewest_blockers(self, arc: u64) -> Size? {
  var counts = List<Size>()
  for channel in 1..=@layout.channels {
    if not @is_reserved(arc, channel) { counts.push(@layout.blockers(arc, channel).size) }
  }

  counts.min()
}

// Returns the fewest retunes that clear some channel along the arc, by moving each lightpath in the
// way straight to another that's in use. They share no link, so they're never in each other's way.
pub fn Workspace.direct_way(self, arc: u64) -> List<Retune>? {
  var ways = List<List<Retune>>()
  for channel in 1..=@layout.channels {
    if @is_reserved(arc, channel) { continue }
    blockers = @layout.blockers(arc, channel)
    steps = blockers.filter_map(path => Retune { path, light: try @refuge(path), release: channel })
    if steps.size == blockers.size { ways.push(steps) }
  }

  ways.min_by(steps => steps.size)
}

// The lowest channel in use that a lightpath could move straight to.
fn Workspace.refuge(self, path: Size) -> Channel? {
  for channel in 1..=@layout.channels {
    if not @layout.is_empty(channel) and @is_free(@layout.arcs[path], channel) { return channel }
  }

  none
}
