// Finds room for wanted lightpaths, one at a time, in few retunes.
import ./answer { Answer, Outcome, check_answer }
import ./chain
import ./layout { bits_of }
import ./occupancy { Occupancy }
import ./plan { Plan }
import ./ring { Retune, Ring, arc_of }
import ./workspace { Workspace }

// `start` is the ring that was posted.
pub fn answer_for(posted: Occupancy, start: Ring) -> Answer {
  var space = Workspace(start), steps = List<Retune>(), outcomes = List<Outcome>()
  max_channels_used = space.channels_used()
  for new in posted.new_lightpaths() {
    arc = bits_of(arc_of(new.route()), posted.nodes)
    if space.first_full_link(arc) is some(link) {
      outcomes.push(:link_full(link))
    } else if shortest_way(space, arc, max_channels_used) is some(way) {
      for step in way { steps.push(space.retune(step.path, step.light)) }
      channel = space.lowest_free_channel(arc) else panic("the search's retunes free no channel")
      space.reserve(arc, channel)
      outcomes.push(:placed(channel, steps.size))
    } else {
      outcomes.push(:not_found)
    }
  }

  plan = Plan(start).followed_by(steps) catch refusal {
    panic("the search proposed a plan that's {refusal}")
  }

  check_answer(posted, plan, outcomes) else panic("the search proposed an answer that isn't true")
}

fn shortest_way(space: Workspace, arc: u64, max_channels_used: Int) -> List<Retune>? {
  direct = space.direct_way(arc)
  if direct is some(steps) and steps.size <= 1 { return direct }
  chain.find(space, arc, max_channels_used, to_beat: direct?.size) else direct
}
