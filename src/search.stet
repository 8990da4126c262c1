// Finds the retunes that pack a ring, a round at a time. No round adds to the number of channels in
// use, so a plan is whole after each, and the next depends only on the ring as it's been left.
import ./layout { Layout }
import ./occupancy { Channel }
import ./plan { Plan }
import ./ring { Retune }

// Returns the plan with its next round of retunes, or none if the search is over. It ends because
// each round empties the highest channel in use, or else only moves lightpaths down.
pub fn advance(plan: Plan) -> Plan? {
  layout = Layout(plan.end)
  top = try plan.end.lightpaths.map(path => path.channel).max()
  round = vacate(layout, top) else settle(layout)
  if round.is_empty() { return none }
  plan.followed_by(round) catch refusal { panic("the search proposed a round that's {refusal}") }
}

// Returns retunes that move every lightpath off the channel `top`, to lower ones.
fn vacate(layout: Layout, top: Channel) -> List<Retune>? {
  // One empty channel may be opened in place of `top`, and it has room for all that's there.
  var open = List<Channel>(), has_opened = false
  for channel in 1..top {
    if layout.is_empty(channel) and has_opened { continue }
    has_opened = has_opened or layout.is_empty(channel)
    open.push(channel)
  }

  var packed = copy layout, steps = List<Retune>()
  for path in layout.holders_of(top) {
    steps.push(packed.retune(path, try open.first_where(channel => packed.is_free(path, channel))))
  }

  steps
}

// Moves each lightpath to the lowest channel that's free on its arc. It's only called when every
// channel below the highest is in use, since `vacate` succeeds otherwise, so it opens no new one.
fn settle(take layout: Layout) -> List<Retune> {
  var steps = List<Retune>()
  for channel in 2..=layout.channels {
    for path in copy layout.holders_of(channel) {
      for lower in 1..channel {
        if layout.is_free(path, lower) {
          steps.push(layout.retune(path, lower))
          break
        }
      }
    }
  }

  steps
}
