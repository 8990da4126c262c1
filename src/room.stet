// Finds room for wanted lightpaths, one at a time, in few retunes.
import ./answer { Answer, Outcome, check_answer }
import ./arcs { arc_of }
import ./chain
import ./layout { bits_of }
import ./occupancy { Occupancy }
import ./plan { Plan }
import ./retune { Retune }
import ./ring { Ring }
import ./way { WaySearch }
import ./workspace { Workspace }

// What's kept between turns. None of it is saved. Only the first wanted lightpath can need more
// than one turn, so every turn begins with that one.
pub type RoomSearch { posted: Occupancy, start: Ring, first: WaySearch }

// `start` is the ring that was posted.
pub fn RoomSearch.new(posted: Occupancy, start: Ring) -> RoomSearch {
  RoomSearch { posted, start, first: way.for_first(wanted_arcs(posted)[0], start) }
}

pub type Turn = undecided(RoomSearch) | answered(Answer)

// Gives each wanted lightpath its outcome, on the ring as the earlier ones leave it.
pub fn RoomSearch.advance(self, effort: Int = chain.usual_effort) -> Turn {
  var space = Workspace(@start), steps = List<Retune>(), outcomes = List<Outcome>()
  max_channels_used = space.channels_used()
  for i, arc in wanted_arcs(@posted) {
    if space.first_full_link(arc) is some(link) {
      outcomes.push(:link_full(link))
      continue
    }

    finding = if i == 0 {
      @first.advance(space, effort)
    } else {
      way.for_later(arc, max_channels_used).advance(space, effort)
    }

    match take finding {
      :undecided(first) => return :undecided(RoomSearch { ..self, first })
      :not_found => outcomes.push(:not_found)
      :found(retunes) => {
        for step in retunes { steps.push(space.retune(step.path, step.light)) }
        channel = space.lowest_free_channel(arc) else panic("the search's retunes free no channel")
        space.reserve(arc, channel)
        outcomes.push(:placed(channel, steps.size))
      }
    }
  }

  :answered(@checked(steps, outcomes))
}

fn RoomSearch.checked(self, steps: [Retune], outcomes: [Outcome]) -> Answer {
  plan = Plan(@start).followed_by(steps) catch refusal {
    panic("the search proposed a plan that's {refusal}")
  }

  check_answer(@posted, plan, outcomes) else panic("the search proposed an answer that isn't true")
}

fn wanted_arcs(posted: Occupancy) -> List<u64> {
  posted.new_lightpaths().map(new => bits_of(arc_of(new.route()), posted.nodes))
}
