// The largest kind of ring that may be posted, and how tightly its repack has to pack it.
import random
import /src/occupancy { Lightpath, Occupancy, max_channels, max_lightpaths, max_nodes }
import ./built_server { Plan }
import ./replay { Replay, links_of }

// A crowded ring that's at every limit.
pub fn largest_ring(seed: Int) -> Occupancy {
  var rng = random.new(seed), lit = List.filled(max_channels + 1, u64(0))
  var lightpaths = List<Lightpath>()
  while lightpaths.size < max_lightpaths {
    from = rng.between(1, max_nodes)
    path = Lightpath {
      id: lightpaths.size.zero_pad(64),
      from,
      to: (from + rng.below(16)) % max_nodes + 1,
      direction: :clockwise,
      channel: rng.between(1, max_channels),
    }

    if lit[path.channel] & links_of(path) == 0 {
      lit[path.channel] |= links_of(path)
      lightpaths.push(path)
    }
  }

  Occupancy { nodes: max_nodes, channels: max_channels, lightpaths }
}

pub fn expect_tightly_packed(posted: Occupancy, plan: Plan) {
  var replay = Replay(posted)
  replay.carry_out(plan.steps)
  used = replay.channels_used()
  if used != plan.job.channels_after { panic("the job miscounts its channels") }
  if used > plan.job.peak_load * 103 / 100 { panic("{used} channels is a loose packing") }
}
