// What becomes of each wanted lightpath. The search only proposes that, and nothing is saved or
// shown until it's part of an Answer.
import ./arcs { is_free }
import ./occupancy { Channel, Lightpath, NewLightpath, Node, Occupancy }
import ./plan { Plan, is_safe_plan, is_safe_step, replay }
import ./retune { Retune }
import ./ring { Ring, are_real, distinct_channels }
import ./vacancy {
  first_full_link, has_free_channel, has_full_link, is_first_full_link, is_lowest_free_channel,
  lowest_free_channel,
}

pub type Outcome = placed(channel: Channel, after_step: Size) | link_full(link: Node) | not_found

// The lightpaths that these outcomes place, each on its channel.
pub spec fn placed(wanted: [NewLightpath], outcomes: [Outcome]) -> [Lightpath] {
  last = outcomes.last() else return []
  earlier = placed(wanted, outcomes[..outcomes.size - 1])
  if last is :placed(channel, _) and wanted.get(outcomes.size - 1) is some(new) {
    earlier + [new.on(channel)]
  } else {
    earlier
  }
}

// Returns those lightpaths, for outcomes that have already been checked.
pub fn placed_lightpaths(wanted: [NewLightpath], outcomes: [Outcome]) -> List<Lightpath> {
  claim result == placed(wanted, outcomes)

  var lit = List<Lightpath>()
  for i, outcome in outcomes {
    if outcome is :placed(channel, _) { lit.push(wanted[i].on(channel)) }
  }

  lit
}

// How many of a plan's steps it takes to place those.
pub spec fn steps_spent(outcomes: [Outcome]) -> Int {
  claim result >= 0

  last = outcomes.last() else return 0
  if last is :placed(_, after_step) {
    after_step
  } else {
    steps_spent(outcomes[..outcomes.size - 1])
  }
}

// What's lit once these steps have been carried out, and these outcomes' lightpaths lit.
pub spec fn lit_after(posted: Occupancy, steps: [Retune], outcomes: [Outcome]) -> [Lightpath] {
  replay(posted.lightpaths, steps) + placed(posted.new_lightpaths(), outcomes)
}

// Whether this outcome is true of the next wanted lightpath, on the ring as the earlier ones left
// it.
spec fn is_true_outcome(
  posted: Occupancy,
  steps: [Retune],
  earlier: [Outcome],
  outcome: Outcome,
) -> Bool {
  opaque
  Occupancy { nodes, channels, .. } = posted
  new = posted.new_lightpaths().get(earlier.size) else return false
  spent = steps_spent(earlier)
  if spent > steps.size { return false }
  met = lit_after(posted, steps[..spent], earlier)
  match outcome {
    :link_full(link) => is_first_full_link(nodes, channels, met, new.route(), link)
    :not_found => not has_full_link(nodes, channels, met, new.route())
      and not has_free_channel(nodes, channels, met, new.route())
    :placed(channel, after_step) => not has_full_link(nodes, channels, met, new.route())
      and spent <= after_step <= steps.size
      and (after_step == spent or not has_free_channel(nodes, channels, met, new.route()))
      and are_safe_beside(posted, steps, earlier, spent, after_step)
      and is_lowest_free_channel(
        nodes,
        channels,
        lit_after(posted, steps[..after_step], earlier),
        new.route(),
        channel,
      )
  }
}

// Whether these of the steps are still safe with the lightpaths that were placed before them lit.
spec fn are_safe_beside(
  posted: Occupancy,
  steps: [Retune],
  earlier: [Outcome],
  from: Int,
  to: Int,
) -> Bool {
  0 <= from <= to <= steps.size and every k in from..to {
    is_safe_step(posted, lit_after(posted, steps[..k], earlier), steps[k])
  }
}

// Each wanted lightpath has a true outcome, every step is spent on one that's placed, and what's
// lit at the end could be a real ring's.
pub spec fn is_true_answer(posted: Occupancy, steps: [Retune], outcomes: [Outcome]) -> Bool {
  opaque
  outcomes.size == posted.new_lightpaths().size
    and (every i in 0..outcomes.size { is_true_outcome(posted, steps, outcomes[..i], outcomes[i]) })
    and steps_spent(outcomes) == steps.size
    and are_real(posted.nodes, posted.channels, lit_after(posted, steps, outcomes))
}

// From its `after_step` to the plan's end, no lit lightpath is in a placed one's way.
pub proof fn a_placed_lightpath_keeps_its_channel(
  posted: Occupancy,
  steps: [Retune],
  outcomes: [Outcome],
  i: Size,
) {
  require is_true_answer(posted, steps, outcomes), i < outcomes.size
  claim if outcomes[i] is :placed(channel, after_step) {
    lit_after(posted, steps, outcomes).has(posted.new_lightpaths()[i].on(channel))
      and stays_free(posted, steps, posted.new_lightpaths()[i].on(channel), after_step, steps.size)
  }

  kept_through(posted, steps, outcomes, i, outcomes.size)
}

spec fn stays_free(
  posted: Occupancy,
  steps: [Retune],
  path: Lightpath,
  from: Int,
  to: Int,
) -> Bool {
  0 <= from <= to <= steps.size and every k in from..=to {
    is_free(posted.nodes, replay(posted.lightpaths, steps[..k]), path, path.channel)
  }
}

// The same, as far as the first `count` outcomes.
proof fn kept_through(
  posted: Occupancy,
  steps: [Retune],
  outcomes: [Outcome],
  i: Size,
  count: Int,
) {
  require is_true_answer(posted, steps, outcomes), i < count <= outcomes.size
  decreases count
  claim if outcomes[i] is :placed(channel, after_step) {
    placed(posted.new_lightpaths(), outcomes[..count]).has(posted.new_lightpaths()[i].on(channel))
      and stays_free(
        posted,
        steps,
        posted.new_lightpaths()[i].on(channel),
        after_step,
        steps_spent(outcomes[..count]),
      )
  }

  prove is_true_outcome(posted, steps, outcomes[..count - 1], outcomes[count - 1])

  if count > i + 1 { kept_through(posted, steps, outcomes, i, count - 1) }
}

pub type Answer {
  pub readonly posted: Occupancy,
  pub readonly steps: List<Retune>,
  pub readonly outcomes: List<Outcome>,
  pub readonly channels_used: Int,  // by the lightpaths that were posted as lit, after those steps
}
  claim is_safe_plan(@posted, @steps) and is_true_answer(@posted, @steps, @outcomes)
  claim @channels_used == distinct_channels(replay(@posted.lightpaths, @steps))

// Carries out the plan, lighting each placed lightpath in its turn. Returns none if anything that
// the outcomes say isn't so.
pub fn check_answer(posted: Occupancy, plan: Plan, outcomes: [Outcome]) -> Answer? {
  claim if result is some(answer) {
    answer.posted == posted and answer.steps == plan.steps and answer.outcomes == outcomes
  }

  wanted = posted.new_lightpaths()
  if plan.start.occupancy() != posted.without_wanted() or outcomes.size != wanted.size {
    return none
  }

  var now = plan.start, spent = 0
  for i, outcome in outcomes {
    invariant spent == steps_spent(outcomes[..i]) <= plan.steps.size

    // `now` is the ring as the next wanted lightpath meets it.
    invariant now.lightpaths == lit_after(posted, plan.steps[..spent], outcomes[..i])
    invariant every j in 0..i {
      is_true_outcome(posted, plan.steps, outcomes[..j], outcomes[j])
    }

    if not follow(edit now, posted, plan.steps, outcomes[..i], spent, outcome) { return none }
    if outcome is :placed(_, after_step) { spent = after_step }
  }

  if spent != plan.steps.size { return none }
  Answer {
    posted,
    steps: plan.steps,
    outcomes: copy outcomes,
    channels_used: plan.end.channels_used(),
  }
}

// Takes the ring through the next wanted lightpath's outcome, and returns whether that's true.
fn follow(
  edit now: Ring,
  posted: Occupancy,
  steps: [Retune],
  earlier: [Outcome],
  spent: Int,
  outcome: Outcome,
) -> Bool {
  proved require now.nodes == posted.nodes and now.channels == posted.channels
  proved require earlier.size < posted.new_lightpaths().size
  proved require every step in steps { step.path < posted.lightpaths.size }
  proved require spent == steps_spent(earlier) <= steps.size
  proved require now.lightpaths == lit_after(posted, steps[..spent], earlier)
  claim now.nodes == posted.nodes and now.channels == posted.channels
  claim if result { is_true_outcome(posted, steps, earlier, outcome) }
  claim if result {
    match outcome {
      :placed(channel, after_step) => after_step <= steps.size
        and now.lightpaths
          == lit_after(posted, steps[..after_step], earlier)
            + [posted.new_lightpaths()[earlier.size].on(channel)]
      else => now.lightpaths == old now.lightpaths
    }
  }

  new = posted.new_lightpaths()[earlier.size]
  if not now.could_hold(new.route()) { return false }
  full_link = first_full_link(now, new.route())
  is_blocked = lowest_free_channel(now, new.route()) is none
  match outcome {
    :link_full(link) => full_link == link
    :not_found => full_link is none and is_blocked
    :placed(channel, after_step) => {
      if full_link is not none or not spent <= after_step <= steps.size { return false }
      if after_step != spent and not is_blocked { return false }
      for k in spent..after_step {
        invariant now.lightpaths == lit_after(posted, steps[..k], earlier)
        invariant are_safe_beside(posted, steps, earlier, spent, k)

        if not now.retune(steps[k]) { return false }
      }

      lowest_free_channel(now, new.route()) == channel and now.add(new.on(channel))
    }
  }
}
