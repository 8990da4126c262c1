// How a wanted lightpath gets its way, which is the retunes that clear a channel along its arc.
import ./chain
import ./greedy
import ./plan { Plan }
import ./retune { Retune }
import ./ring { Ring }
import ./search { RepackSearch }
import ./shortcut
import ./workspace { Workspace }

// These are tried in this order, and each looks for a shorter way than the best so far.
//
// The greedy search has to come after the repack. With its way in hand, `repack_could_beat` would
// give up sooner, on a repack whose needed steps may be fewer still.
type Method =
  | direct  // Move what's in the way straight to other channels.
  | chain   // Move others first, to make way for those.
  | repack  // Take just the steps that are needed from a full repack.
  | greedy  // Move what's in the way one at a time, and never go back.

pub type WaySearch {
  arc: u64,
  max_channels_used: Int,
  repack: RepackSearch?,  // Only the first wanted lightpath has one.
  next: Method = :direct,
  best: List<Retune>? = none,  // the shortest way that the methods before `next` found, if any
}

// The first has to fare as well as it would by a full repack, which can take many turns.
pub fn for_first(arc: u64, start: Ring) -> WaySearch {
  WaySearch { arc, max_channels_used: start.channels_used(), repack: RepackSearch(Plan(start)) }
}

// The search for a later one always ends in one turn.
pub fn for_later(arc: u64, max_channels_used: Int) -> WaySearch {
  WaySearch { arc, max_channels_used, repack: none }
}

pub type Finding = found(List<Retune>) | not_found | undecided(WaySearch)

// Takes one turn. `space` is the ring as this lightpath meets it.
pub fn WaySearch.advance(self, space: Workspace, effort: Int) -> Finding {
  var best = @best
  for method in Method.all[Int(@next)..] {
    to_beat = best?.size
    if to_beat is some(0 | 1) { break }
    shorter = match method {
      :direct => space.direct_way(@arc)
      :chain => chain.find(space, @arc, @max_channels_used, to_beat, effort)
      :repack => match by_repack(@repack else continue, space, @arc, to_beat) {
        :over(way) => way
        :going_on(repack) => return :undecided(WaySearch { ..self, repack, next: method, best })
      }
      :greedy => greedy.find(space, @arc, to_beat, effort)
    }

    if shorter is not none { best = shorter }
  }

  :found(best else return :not_found)
}

type ByRepack = over(shorter_way: List<Retune>?) | going_on(RepackSearch)

// Looks for a way in the repack's steps so far. If they have none, it may take the repack further.
fn by_repack(repack: RepackSearch, space: Workspace, arc: u64, to_beat: Int?) -> ByRepack {
  if shortcut.needed_steps(space, repack.plan.steps, arc) is some(way) {
    return :over(if to_beat is some(best) and way.size >= best { none } else { way })
  }

  if repack_could_beat(repack.plan, space, arc, to_beat) and repack.advance() is some(further) {
    return :going_on(further)
  }

  :over(none)
}

// Whether a repack that has freed no channel so far might yet do so in fewer than `to_beat` steps.
fn repack_could_beat(so_far: Plan, space: Workspace, arc: u64, to_beat: Int?) -> Bool {
  fewest = space.fewest_blockers(arc) else return false
  best = to_beat else return true

  // Any way moves all that's on some channel of the arc. One that moves nothing else is direct, and
  // the best so far is no longer than those.
  best > max(so_far.steps.size, fewest) + 1
}
