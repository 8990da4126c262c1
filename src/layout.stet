// The search's scratch copy of a ring, with each arc as a set of bits, one for each link.
import ./arcs { Arc, arc_of }
import ./occupancy { Channel, NodeCount }
import ./retune { Retune }
import ./ring { Ring }

pub type Layout {
  pub readonly arcs: List<u64>,
  pub readonly channel_of: List<Channel>,  // For a lifted lightpath, this is where it was last.
  pub readonly channels: Channel,
  lit: List<u64>,             // by channel, the links on which it's held
  fixed: List<u64>,           // by channel, those of them on which a fixed lightpath holds it
  holders: List<List<Size>>,  // by channel, the lightpaths that hold it
}

pub fn Layout.new(ring: Ring) -> Layout {
  var layout = Layout {
    arcs: ring.lightpaths.map(path => bits_of(arc_of(path), ring.nodes)),
    channel_of: ring.lightpaths.map(path => path.channel),
    channels: ring.channels,
    lit: List.filled(ring.channels + 1, u64(0)),
    fixed: List.filled(ring.channels + 1, u64(0)),
    holders: List.filled(ring.channels + 1, List<Size>()),
  }

  for i, path in ring.lightpaths {
    layout.place(i, path.channel)
    if path.fixed { layout.fix(i) }
  }

  layout
}

pub fn bits_of(arc: Arc, nodes: NodeCount) -> u64 {
  var bits: u64 = 0
  for link in 1..=nodes {
    if arc.has(link) { bits |= u64(1) << (link - 1) }
  }

  bits
}

pub fn Layout.holders_of(self, channel: Channel) -> [Size] { @holders[channel] }

pub fn Layout.movable_on(self, channel: Channel) -> List<Size> {
  @holders[channel].filter(holder => not @is_barred(holder, channel))
}

// The highest channel that a movable lightpath is on.
pub fn Layout.top_movable(self) -> Channel? {
  for channel in reverse 1..=@channels {
    if @lit[channel] != @fixed[channel] { return channel }
  }

  none
}

// The movable lightpaths that no retunes could ever move, since on every other channel a fixed one
// or another of these is in the way.
pub fn Layout.immovable(self) -> List<Size> {
  var paths = List<Size>(), held = copy @lit, to_visit = Set<Channel>()
  for channel in 1..=@channels {
    paths.append(@movable_on(channel))
    to_visit.add(channel)
  }

  while not to_visit.is_empty() {
    for channel in replace(edit to_visit, Set()) {
      taken = held[channel]
      for path in paths.filter(each => @arcs[each] & taken == 0) {
        held[@channel_of[path]] &= ~@arcs[path]
        to_visit.add(@channel_of[path])
      }

      paths.retain(path => @arcs[path] & taken != 0)
    }
  }

  paths
}

pub fn Layout.channels_used(self) -> Int { @lit.count(links => links != 0) }

pub fn Layout.links_lit(self, channel: Channel) -> u64 { @lit[channel] }

pub fn Layout.links_fixed(self, channel: Channel) -> u64 { @fixed[channel] }

pub fn Layout.has_fixed(self, channel: Channel) -> Bool { @fixed[channel] != 0 }

// Whether a fixed lightpath holds `channel` somewhere on `path`'s arc.
pub fn Layout.is_barred(self, path: Size, channel: Channel) -> Bool {
  @fixed[channel] & @arcs[path] != 0
}

pub fn Layout.is_empty(self, channel: Channel) -> Bool { @lit[channel] == 0 }

pub fn Layout.is_free(self, path: Size, channel: Channel) -> Bool {
  @lit[channel] & @arcs[path] == 0
}

pub fn Layout.overlap(self, a: Size, b: Size) -> Bool { @arcs[a] & @arcs[b] != 0 }

// The lightpaths that hold `channel` somewhere on the arc.
pub fn Layout.blockers(self, arc: u64, channel: Channel) -> List<Size> {
  @holders[channel].filter(holder => @arcs[holder] & arc != 0)
}

pub fn Layout.fix(edit self, path: Size) { @fixed[@channel_of[path]] |= @arcs[path] }

// Takes a lightpath off its channel, until it's placed again.
pub fn Layout.lift(edit self, path: Size) {
  channel = @channel_of[path]
  @lit[channel] &= ~@arcs[path]
  @holders[channel].retain(holder => holder != path)
}

pub fn Layout.place(edit self, path: Size, channel: Channel) {
  require @is_free(path, channel)

  @lit[channel] |= @arcs[path]
  @holders[channel].push(path)
  @channel_of[path] = channel
}

pub fn Layout.retune(edit self, path: Size, to: Channel) -> Retune {
  step = Retune { path, light: to, release: @channel_of[path] }
  @lift(path)
  @place(path, to)
  step
}
