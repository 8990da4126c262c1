// What becomes of each wanted lightpath. The search only proposes that, and nothing is saved or
// shown until it's part of an Answer.
import ./occupancy { Channel, Lightpath, NewLightpath, Node, Occupancy }
import ./plan { Plan, is_safe_plan, is_safe_step, replay }
import ./ring {
  Retune, Ring, are_real, distinct_channels, has_free_channel, has_full_link, is_first_full_link,
  is_free, is_lowest_free_channel,
}

pub type Outcome = placed(channel: Channel, after_step: Size) | link_full(link: Node) | not_found

// The lightpaths that these outcomes place, each on its channel.
pub spec fn placed(wanted: [NewLightpath], outcomes: [Outcome]) -> [Lightpath] {
  last = outcomes.last() else return []
  earlier = placed(wanted, outcomes[..outcomes.size - 1])
  if last is :placed(channel, _) and wanted.get(outcomes.size - 1) is some(new) {
    earlier + [new.on(channel)]
  } else {
    earlier
  }
}

// Returns those lightpaths, for outcomes that have already been checked.
pub fn placed_lightpaths(wanted: [NewLightpath], outcomes: [Outcome]) -> List<Lightpath> {
  claim result == placed(wanted, outcomes)

  var lit = List<Lightpath>()
  for i, outcome in outcomes {
    invariant lit == placed(wanted, outcomes[..i])

    if outcome is :placed(channel, _) { lit.push(wanted[i].on(channel)) }
  }

  lit
}

// How many of a plan's steps it takes to place those.
pub spec fn steps_spent(outcomes: [Outcome]) -> Int {
  claim result >= 0

  last = outcomes.last() else return 0
  if last is :placed(_, after_step) {
    after_step
  } else {
    steps_spent(outcomes[..outcomes.size - 1])
  }
}

// What's lit once these steps have been carried out, and these outcomes' lightpaths lit.
pub spec fn lit_after(posted: Occupancy, steps: [Retune], outcomes: [Outcome]) -> [Lightpath] {
  replay(posted.lightpaths, steps) + placed(posted.new_lightpaths(), outcomes)
}

// Whether this outcome is true of the next wanted lightpath, on the ring as the earlier ones left
// it.
spec fn is_true_outcome(
  posted: Occupancy,
  steps: [Retune],
  earlier: [Outcome],
  outcome: Outcome,
) -> Bool {
  Occupancy { nodes, channels, .. } = posted
  new = posted.new_lightpaths().get(earlier.size) else return false
  spent = steps_spent(earlier)
  if spent > steps.size { return false }
  met = lit_after(posted, steps[..spent], earlier)
  match outcome {
    :link_full(link) => is_first_full_link(nodes, channels, met, new.route(), link)
    :not_found => not has_full_link(nodes, channels, met, new.route())
      and not has_free_channel(nodes, channels, met, new.route())
    :placed(channel, after_step) => not has_full_link(nodes, channels, met, new.route())
      and spent <= after_step <= steps.size
      and (after_step == spent or not has_free_channel(nodes, channels, met, new.route()))
      and are_safe_beside(posted, steps, earlier, spent, after_step)
      and is_lowest_free_channel(
        nodes,
        channels,
        lit_after(posted, steps[..after_step], earlier),
        new.route(),
        channel,
      )
  }
}

// Whether these of the steps are still safe with the lightpaths that were placed before them lit.
spec fn are_safe_beside(
  posted: Occupancy,
  steps: [Retune],
  earlier: [Outcome],
  from: Int,
  to: Int,
) -> Bool {
  0 <= from <= to <= steps.size and every k in from..to {
    is_safe_step(posted, lit_after(posted, steps[..k], earlier), steps[k])
  }
}

// Each wanted lightpath has a true outcome, every step is spent on one that's placed, and what's
// lit at the end could be a real ring's.
pub spec fn is_true_answer(posted: Occupancy, steps: [Retune], outcomes: [Outcome]) -> Bool {
  opaque
  outcomes.size == posted.new_lightpaths().size
    and (every i in 0..outcomes.size { is_true_outcome(posted, steps, outcomes[..i], outcomes[i]) })
    and steps_spent(outcomes) == steps.size
    and are_real(posted.nodes, posted.channels, lit_after(posted, steps, outcomes))
}

pub type Answer {
  pub readonly posted: Occupancy,
  pub readonly steps: List<Retune>,
  pub readonly outcomes: List<Outcome>,
  pub readonly channels_used: Int,  // by the lightpaths that were posted as lit, after those steps
}
  claim is_safe_plan(@posted, @steps) and is_true_answer(@posted, @steps, @outcomes)
  claim @channels_used == distinct_channels(replay(@posted.lightpaths, @steps))

// Carries out the plan, lighting each placed lightpath in its turn. Returns none if anything that
// the outcomes say isn't so.
pub fn check_answer(posted: Occupancy, plan: Plan, outcomes: [Outcome]) -> Answer? {
  claim if result is some(answer) {
    answer.posted == posted and answer.steps == plan.steps and answer.outcomes == outcomes
  }

  wanted = posted.new_lightpaths()
  if plan.start.occupancy() != posted.without_wanted() or outcomes.size != wanted.size {
    return none
  }

  var now = plan.start, spent = 0
  for i, outcome in outcomes {
    route = wanted[i].route()
    if not now.could_hold(route) { return none }
    (full_link, free_channel) = (now.first_full_link(route), now.lowest_free_channel(route))
    match outcome {
      :link_full(link) => if full_link != link { return none }
      :not_found => if full_link is not none or free_channel is not none { return none }
      :placed(channel, after_step) => {
        if full_link is not none or not spent <= after_step <= plan.steps.size { return none }
        if free_channel is not none and after_step != spent { return none }
        for k in spent..after_step {
          if not now.retune(plan.steps[k]) { return none }
        }

        if now.lowest_free_channel(route) != channel or not now.add(wanted[i].on(channel)) {
          return none
        }

        spent = after_step
      }
    }
  }

  if spent != plan.steps.size { return none }
  Answer {
    posted,
    steps: plan.steps,
    outcomes: copy outcomes,
    channels_used: plan.end.channels_used(),
  }
}
