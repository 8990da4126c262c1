// A lightpath is stuck if the search finds no way down for it. One that's on a fixed lightpath's
// channel is set aside: it's treated as fixed, so that the others fare as they would if it had been
// posted as fixed. This finds those lightpaths, and says when to try them again.
import ./layout { Layout }
import ./lowering
import ./occupancy { Channel }

// If a channel can't be vacated, each of its lightpaths gets this many moves to come down alone.
// Many more would get a few more of them down, but each at the price of retuning most of the ring.
const moves_alone = 50

// Stuck lightpaths are tried again if others have moved since, until the moves that were lost on
// them, times the ring's channels, come to this. That's a few seconds. Without a limit, a large and
// heavily fixed ring could take many minutes, since each try tends to move just one more by luck.
const retry_effort = 1_000_000_000

// What one turn of the search found to be stuck, and how many moves it lost on that.
pub data Findings { paths: List<Size> = [], moves_lost: Int = 0 }

// What all the turns so far have found.
pub type SetAside { paths: List<Size>, have_others_moved: Bool, moves_lost: Int }

pub fn SetAside.new() -> SetAside {
  SetAside { paths: [], have_others_moved: false, moves_lost: 0 }
}

pub fn SetAside.adding(self, found: Findings) -> SetAside {
  SetAside { ..self, paths: @paths + found.paths, moves_lost: @moves_lost + found.moves_lost }
}

pub fn SetAside.after_retunes(self) -> SetAside {
  SetAside { ..self, have_others_moved: not @paths.is_empty() }
}

// Lets them all be tried again. The moves that were lost still count.
pub fn SetAside.forgotten(self) -> SetAside { SetAside { ..SetAside(), moves_lost: @moves_lost } }

pub fn SetAside.is_worth_retrying(self, channels: Channel) -> Bool {
  @have_others_moved and @moves_lost * channels < retry_effort
}

// Fixes them in the layout, along with those on fixed lightpaths' channels that can never move.
// Even on a low channel, one of those would lead to packings that no retunes can reach.
pub fn SetAside.fix_in(self, edit layout: Layout) {
  immovable = layout.immovable().filter(path => layout.has_fixed(layout.channel_of[path]))
  for path in immovable + @paths { layout.fix(path) }
}

// Of `top`'s movable lightpaths, which can't all come down, returns at least one that has to stay.
pub fn find_on(
  layout: Layout,
  top: Channel,
  max_channels_used: Int,
  edit moves_lost: Int,
) -> List<Size> {
  movable = layout.movable_on(top)
  if movable.size == 1 { return movable }
  var stuck = List<Size>()
  for path in movable {
    var alone = copy layout
    for other in movable {
      if other != path { alone.fix(other) }
    }

    if lowering.vacate_top(alone, max_channels_used, moves_alone, edit moves_lost) is none {
      stuck.push(path)
    }
  }

  if stuck.is_empty() { [movable[0]] } else { stuck }
}
