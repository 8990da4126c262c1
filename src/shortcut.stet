// Picks out of a long plan just the retunes that a wanted lightpath needs.
import ./layout { Layout }
import ./occupancy { Channel }
import ./retune { Retune }
import ./workspace { Workspace }

// Returns none unless these hitless retunes leave a channel free along the arc at some point.
pub fn needed_steps(space: Workspace, steps: [Retune], arc: u64) -> List<Retune>? {
  var moves = copy steps
  loop {
    (made, channel) = try make_until_free(copy space, moves, arc)
    moves = without_needless(space.layout, made, arc, channel)
    if moves.size == made.size { return made }
  }
}

// Makes each move from wherever its lightpath is, until some channel is free along the arc. Returns
// the retunes that it made, and that channel.
fn make_until_free(take space: Workspace, moves: [Retune], arc: u64) -> (List<Retune>, Channel)? {
  var made = List<Retune>()
  for move in moves {
    if space.layout.channel_of[move.path] == move.light { continue }
    step = space.retune(move.path, move.light)
    made.push(step)
    if space.is_free(arc, step.release) { return (made, step.release) }
  }

  none
}

// Keeps a retune only if something takes the place that it leaves, before its lightpath moves
// again.
fn without_needless(layout: Layout, steps: [Retune], arc: u64, channel: Channel) -> List<Retune> {
  var kept = List<Retune>()  // from last to first
  for step in reverse steps {
    next = kept.last_where(later => {
      later.path == step.path
        or (later.light == step.release and layout.overlap(later.path, step.path))
    })

    is_needed = match next {
      some(later) => later.path != step.path
      none => step.release == channel and layout.arcs[step.path] & arc != 0
    }

    if is_needed { kept.push(step) }
  }

  kept.reversed()
}
