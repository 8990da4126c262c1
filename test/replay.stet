// Carries out a plan on a ring of the most nodes, whose lightpaths all go clockwise. It's much
// quicker than src/model.tests, and likewise calls none of the program's code.
import /src/occupancy { Lightpath, Name, Occupancy, max_channels, max_nodes }
import ./built_server { Step }

// A bit for each link that the lightpath crosses.
pub fn links_of(path: Lightpath) -> u64 {
  length = (path.to - path.from).floor_mod(max_nodes)
  ((u64(1) << length) - 1).rotate_left(path.from - 1)
}

pub type Replay {
  lit: List<u64>,  // by channel, the links on which it's held
  posted: Map<Name, Lightpath>,
  placed: List<Lightpath>,
}

pub fn Replay.new(ring: Occupancy) -> Replay {
  var lit = List.filled(max_channels + 1, u64(0))
  for path in ring.lightpaths { lit[path.channel] |= links_of(path) }
  Replay { lit, posted: Map.of(ring.lightpaths, path => (path.id, path)), placed: [] }
}

pub fn Replay.carry_out(edit self, steps: [Step]) {
  for step in steps {
    edit path = @posted.get(step.lightpath) else panic("no such lightpath")
    if path.fixed { panic("a step retunes a fixed lightpath") }
    if path.channel != step.release or @lit[step.light] & links_of(path) != 0 {
      panic("a step isn't hitless")
    }

    @lit[step.light] |= links_of(path)
    @lit[step.release] &= ~links_of(path)
    path.channel = step.light
  }
}

pub fn Replay.place(edit self, new: Lightpath) {
  if @lit[new.channel] & links_of(new) != 0 { panic("a placed lightpath's channel isn't free") }
  @lit[new.channel] |= links_of(new)
  @placed.push(new)
}

pub fn Replay.channels_used(self) -> Int { @lit.count(links => links != 0) }

// Those that were posted, and then those that were placed.
pub fn Replay.lightpaths(self) -> List<Lightpath> { @posted.values() + @placed }
