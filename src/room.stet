// Finds room for wanted lightpaths, one at a time, in few retunes.
import ./answer { Answer, Outcome, check_answer }
import ./chain
import ./greedy
import ./layout { bits_of }
import ./occupancy { Occupancy }
import ./plan { Plan }
import ./ring { Retune, Ring, arc_of }
import ./search
import ./shortcut
import ./workspace { Workspace }

// The first wanted lightpath has to fare as well as it would by a full repack. That can take many
// turns on a worker, so this is what's kept between them. None of it is saved.
pub type Search { posted: Occupancy, repack: search.RepackSearch, first_way: List<Retune>? }

// `start` is the ring that was posted.
pub fn Search.new(posted: Occupancy, start: Ring) -> Search {
  Search { posted, repack: search.RepackSearch(Plan(start)), first_way: none }
}

pub type Turn = undecided(Search) | answered(Answer)

pub fn Search.advance(self, effort: Int = chain.usual_effort) -> Turn {
  (space, arc) = (Workspace(@repack.plan.start), wanted_arcs(@posted)[0])
  if space.first_full_link(arc) is not none { return :answered(@answer(none, effort)) }

  way = if @repack.plan.steps.is_empty() {
    shortest_way(space, arc, space.channels_used(), effort)
  } else {
    @first_way
  }

  if shortcut.needed_steps(space, @repack.plan.steps, arc) is some(by_repack) {
    is_shorter = way is none or (way is some(steps) and by_repack.size < steps.size)
    return :answered(@answer(if is_shorter { by_repack } else { way }, effort))
  }

  if @repack_could_beat(way, space, arc) and @repack.advance() is some(repack) {
    return :undecided(Search { posted: @posted, repack, first_way: way })
  }

  :answered(@answer(way, effort))
}

// Whether the repack, which has freed no channel so far, might yet do so in fewer steps than `way`.
fn Search.repack_could_beat(self, way: List<Retune>?, space: Workspace, arc: u64) -> Bool {
  fewest = space.fewest_blockers(arc) else return false
  steps = way else return true

  // Any way moves all that's on some channel of the arc. One that moves nothing else is direct, and
  // `way` is no longer than those.
  steps.size > max(@repack.plan.steps.size, fewest) + 1
}

// Gives each wanted lightpath its outcome, once it's settled how the first gets its channel.
fn Search.answer(self, first_way: List<Retune>?, effort: Int) -> Answer {
  var space = Workspace(@repack.plan.start), steps = List<Retune>(), outcomes = List<Outcome>()
  max_channels_used = space.channels_used()
  for i, arc in wanted_arcs(@posted) {
    if space.first_full_link(arc) is some(link) {
      outcomes.push(:link_full(link))
      continue
    }

    way = if i == 0 { first_way } else { shortest_way(space, arc, max_channels_used, effort) }
    if improved(way, space, arc, effort) is some(retunes) {
      for step in retunes { steps.push(space.retune(step.path, step.light)) }
      channel = space.lowest_free_channel(arc) else panic("the search's retunes free no channel")
      space.reserve(arc, channel)
      outcomes.push(:placed(channel, steps.size))
    } else {
      outcomes.push(:not_found)
    }
  }

  plan = Plan(@repack.plan.start).followed_by(steps) catch refusal {
    panic("the search proposed a plan that's {refusal}")
  }

  check_answer(@posted, plan, outcomes) else panic("the search proposed an answer that isn't true")
}

fn wanted_arcs(posted: Occupancy) -> List<u64> {
  posted.new_lightpaths().map(new => bits_of(arc_of(new.route()), posted.nodes))
}

fn shortest_way(space: Workspace, arc: u64, max_channels_used: Int, effort: Int) -> List<Retune>? {
  direct = space.direct_way(arc)
  if direct is some(steps) and steps.size <= 1 { return direct }
  chain.find(space, arc, max_channels_used, to_beat: direct?.size, effort) else direct
}

// The greedy search has to come after the repack. With its way in hand, `repack_could_beat` would
// give up sooner, on a repack whose needed steps may be fewer still.
fn improved(way: List<Retune>?, space: Workspace, arc: u64, effort: Int) -> List<Retune>? {
  if way is some(steps) and steps.size <= 1 { return way }
  greedy.find(space, arc, to_beat: way?.size, effort) else way
}
