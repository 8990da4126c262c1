// Finds the retunes that pack a ring, a round at a time. No round ends on more channels than the
// plan started on, so a plan is whole after each, and a search can go on from any of them.
import random { Rng }
import ./layout { Layout }
import ./occupancy { Channel }
import ./plan { Plan }
import ./repack
import ./ring { Retune }
import ./sequence { sequence }

// A round looks this many moves ahead, which takes about a second a try on the largest ring.
// Looking further makes for fewer retunes, but holds a worker for longer.
const moves_per_round = 30_000

// How often a round starts afresh, if hitless retunes can't reach any of the packings that it
// found.
const tries = 4

// If a channel can't be vacated, each of its lightpaths gets this many moves to come down alone.
// Many more would get a few more of them down, but each at the price of retuning most of the ring.
const moves_alone = 50

// Stuck lightpaths are tried again if others have moved since, until the moves that were lost on
// them, times the ring's channels, come to this. That's a few seconds. Without a limit, a large and
// heavily fixed ring could take many minutes, since each try tends to move just one more by luck.
const retry_effort = 1_000_000_000

// What's kept between turns. Only the plan is saved, so a restart tries the stuck lightpaths again.
pub type Search {
  pub readonly plan: Plan,
  max_channels_used: Int,
  stuck: List<Size> = [],          // on fixed lightpaths' channels, and treated as fixed themselves
  has_moved_others: Bool = false,  // since the first of those was found
  moves_lost: Int = 0,             // on finding that lightpaths are stuck
}

pub fn Search.new(plan: Plan) -> Search {
  Search { plan, max_channels_used: plan.start.channels_used() }
}

// Returns the search a turn further, or none if it's over. A turn adds a round of retunes to the
// plan, unless it's all spent on stuck lightpaths.
//
// The search ends because each round takes lightpaths off a channel and changes none above it, or
// frees one for the next round to move the highest movable lightpaths to, or only moves them down.
pub fn Search.advance(self, lookahead: Int = moves_per_round) -> Search? {
  var next = self
  round = try next.next_round(lookahead)
  if round.is_empty() { return next }
  next.has_moved_others = not next.stuck.is_empty()
  next.plan = @plan.followed_by(round) catch refusal {
    panic("the search proposed a round that's {refusal}")
  }

  next
}

// A lightpath that's stuck on a fixed one's channel is treated as fixed, and the search starts
// afresh below it. So the others fare as they would if it had been posted as fixed.
fn Search.next_round(edit self, lookahead: Int) -> List<Retune>? {
  var layout = Layout(@plan.end)
  lost_before = @moves_lost

  // Even on a low channel, one of these would lead to packings that no retunes can reach.
  immovable = layout.immovable().filter(path => layout.has_fixed(layout.channel_of[path]))
  for path in immovable + @stuck { layout.fix(path) }
  while layout.top_movable() is some(top) {
    // A channel that's stuck ends the packing, unless it would stay in use anyway.
    if not layout.has_fixed(top) { return @lower(layout, lookahead) else break }

    // Looking ahead is only worth its time if this channel isn't stuck.
    if @lower(layout, lookahead: 0) is some(steps) { return @lower(layout, lookahead) else steps }
    for path in @stuck_on(layout, top) {
      layout.fix(path)
      @stuck.push(path)
    }

    if @moves_lost - lost_before >= lookahead { return [] }
  }

  @last_resort()
}

// For when no channel can be vacated.
fn Search.last_resort(edit self) -> List<Retune>? {
  if @has_moved_others and @moves_lost * @plan.end.channels < retry_effort {
    @forget_stuck()
    return []
  }

  // If a lower channel can be emptied, the next round moves the highest there.
  var layout = Layout(@plan.end)
  if repack.drain_a_channel(layout) is some(steps) {
    @forget_stuck()
    return steps
  }

  steps = repack.settle(edit layout, @max_channels_used)
  if steps.is_empty() { none } else { steps }
}

fn Search.forget_stuck(edit self) {
  @stuck.clear()
  @has_moved_others = false
}

// Of `top`'s movable lightpaths, which can't all come down, returns at least one that has to stay.
fn Search.stuck_on(edit self, layout: Layout, top: Channel) -> List<Size> {
  movable = layout.movable_on(top)
  if movable.size == 1 { return movable }
  var stuck = List<Size>()
  for path in movable {
    var alone = copy layout
    for other in movable {
      if other != path { alone.fix(other) }
    }

    if @lower(alone, lookahead: 0, max_moves: moves_alone) is none { stuck.push(path) }
  }

  if stuck.is_empty() { [movable[0]] } else { stuck }
}

// Returns retunes that vacate the highest movable lightpaths' channel, and maybe more below it.
fn Search.lower(
  edit self,
  layout: Layout,
  lookahead: Int,
  max_moves: Int = repack.usual_moves,
) -> List<Retune>? {
  var rng = random.new(0)  // The seed is fixed, so that a ring always gets the same plan.
  var moves = 0
  for _ in 0..tries {
    (goals, moves_tried) =
      tighter_packings(copy layout, @max_channels_used, lookahead, max_moves, edit rng)
    moves += moves_tried
    if goals.is_empty() { break }

    // Going straight to the tightest saves retuning a lightpath once for each packing on the way.
    var reach = goals.size
    while reach > 0 {
      if sequence(copy layout, goals[reach - 1]) is some(steps) { return steps }
      reach /= 2
    }
  }

  @moves_lost += moves
  none
}

// Returns packings, as a channel for each lightpath, and how many moves it tried. Each is tighter
// than the last, and there are none unless the highest movable lightpaths' channel can be vacated.
fn tighter_packings(
  take layout: Layout,
  max_channels_used: Int,
  lookahead: Int,
  max_moves: Int,
  edit rng: Rng,
) -> (List<List<Channel>>, Int) {
  var packings = List<List<Channel>>(), moves = 0
  while layout.top_movable() is some(top) {
    (vacated, moves_tried) = repack.vacate(layout, top, max_channels_used, max_moves, edit rng)
    moves += moves_tried
    layout = take vacated else break
    packings.push(layout.channel_of)
    if moves >= lookahead { return (packings, moves) }
  }

  if not packings.is_empty() {
    _ = repack.settle(edit layout, max_channels_used)
    packings.push(layout.channel_of)
  }

  (packings, moves)
}
