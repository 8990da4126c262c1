// Finds the retunes that pack a ring, a turn at a time. No turn ends on more channels than the plan
// started on, so a plan is whole after each, and a search can go on from any of them.
import ./layout { Layout }
import ./lowering
import ./occupancy { Channel }
import ./plan { Plan }
import ./repack
import ./retune { Retune }
import ./stuck { Findings, SetAside }

// How much one turn does, in moves. On the largest ring, 30,000 take about a second.
pub data Pace {
  lookahead: Int = 30_000,       // Looking further makes for fewer retunes, but a longer turn.
  max_moves_lost: Int = 30_000,  // A turn pauses once it has lost this many on stuck lightpaths.
}

// What's kept between turns. Only the plan is saved, so a restart tries the stuck lightpaths again.
pub type RepackSearch { pub readonly plan: Plan, max_channels_used: Int, set_aside: SetAside }

pub fn RepackSearch.new(plan: Plan) -> RepackSearch {
  RepackSearch { plan, max_channels_used: plan.start.channels_used(), set_aside: SetAside() }
}

// Returns the search a turn further, or none if it's over.
//
// There can only be so many turns with steps. Each takes lightpaths off a channel and changes none
// above it, or frees one for the next turn to move the highest movable lightpaths to, or only moves
// them down. Nor can turns with no steps go on for ever. One that pauses has set another lightpath
// aside, and one that retries them all needs a turn with steps since they were last forgotten.
pub fn RepackSearch.advance(self, pace: Pace = Pace {}) -> RepackSearch? {
  var found = Findings {}
  descent = @descend(pace, edit found)
  set_aside = @set_aside.adding(found)
  match descent {
    :lowered(steps) => @followed_by(steps, set_aside)
    :paused => RepackSearch { ..self, set_aside }
    :blocked if set_aside.is_worth_retrying(@plan.end.channels) => RepackSearch {
      ..self,
      set_aside: set_aside.forgotten(),
    }
    :blocked => @tidy(set_aside)
  }
}

type Descent =
  | lowered(List<Retune>)  // These steps vacate a channel, and maybe more below it.
  | paused                 // The turn was all spent on finding stuck lightpaths.
  | blocked                // No channel can be vacated.

// Goes down the channels until it can vacate one, and adds what's stuck on the way to `found`.
fn RepackSearch.descend(self, pace: Pace, edit found: Findings) -> Descent {
  var layout = Layout(@plan.end)
  @set_aside.fix_in(edit layout)
  while layout.top_movable() is some(top) {
    if @lower(layout, top, pace, edit found.moves_lost) is some(steps) { return :lowered(steps) }

    // A channel that can't be vacated ends the packing, unless it would stay in use anyway.
    if not layout.has_fixed(top) { break }
    for path in stuck.find_on(layout, top, @max_channels_used, edit found.moves_lost) {
      layout.fix(path)
      found.paths.push(path)
    }

    if found.moves_lost >= pace.max_moves_lost { return :paused }
  }

  :blocked
}

// Returns retunes that vacate `top`, and maybe more below it, or else adds to `moves_lost`.
fn RepackSearch.lower(
  self,
  layout: Layout,
  top: Channel,
  pace: Pace,
  edit moves_lost: Int,
) -> List<Retune>? {
  // Beside a fixed lightpath, others are often stuck, and looking ahead would then be wasted.
  top_only = if layout.has_fixed(top) {
    some(try lowering.vacate_top(layout, @max_channels_used, repack.usual_moves, edit moves_lost))
  } else {
    none
  }

  lowering.pack_ahead(layout, @max_channels_used, pace.lookahead, edit moves_lost) else top_only
}

// Makes the retunes that need no search, or returns none if there aren't any.
fn RepackSearch.tidy(self, set_aside: SetAside) -> RepackSearch? {
  // If a lower channel can be emptied, the next turn moves the highest there, stuck or not.
  var layout = Layout(@plan.end)
  if repack.drain_a_channel(layout) is some(steps) {
    return @followed_by(steps, set_aside.forgotten())
  }

  steps = repack.settle(edit layout, @max_channels_used)
  if steps.is_empty() { none } else { @followed_by(steps, set_aside) }
}

fn RepackSearch.followed_by(self, steps: [Retune], set_aside: SetAside) -> RepackSearch {
  plan = @plan.followed_by(steps) catch refusal {
    panic("the search proposed a plan that's {refusal}")
  }

  RepackSearch { ..self, plan, set_aside: set_aside.after_retunes() }
}
