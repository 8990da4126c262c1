// Makes room on very full rings through the built server, for the limits on CPU time and memory. It
// also repacks the largest, with some lightpaths fixed.
import exec
import json { Json }
import random
import web
import /src/occupancy {
  Channel, Lightpath, NewLightpath, Occupancy, max_channels, max_lightpaths, max_nodes, max_wanted,
}
import ./built_server { Step, finished, join, post, start }
import ./replay { Replay }

data Entry is Json { outcome: Text, channel: Channel?, after_step: Size? }
data RoomPlan is Json { steps: List<Step>, wanted: List<Entry> }

// Each channel is lit all the way round in arcs of up to 14 links, but for one in ten, until the
// ring has as many channels or lightpaths as it may. The wanted ones each go halfway round.
fn full_ring(most_channels: Channel) -> Occupancy {
  var rng = random.new(0), lightpaths = List<Lightpath>()
  for channel in 1..=most_channels {
    first = rng.below(max_nodes)
    var at = first
    while at < first + max_nodes and lightpaths.size < max_lightpaths - max_wanted {
      end = min(at + rng.between(1, 14), first + max_nodes)
      if not rng.chance(0.1) {
        (id, from, to) = (lightpaths.size.zero_pad(64), at % max_nodes + 1, end % max_nodes + 1)
        lightpaths.push(Lightpath { id, from, to, direction: :clockwise, channel })
      }

      at = end
    }
  }

  wanted = List.filled_by(max_wanted, i => NewLightpath {
    id: (max_lightpaths + i).zero_pad(64),
    from: 4 * i + 1,
    to: (4 * i + 32) % max_nodes + 1,
    direction: :clockwise,
  })

  channels = lightpaths.last()?.channel else panic("the ring is empty")
  Occupancy { nodes: max_nodes, channels, lightpaths, wanted }
}

fn fixing_one_in(count: Int, posted: Occupancy) -> Occupancy {
  var marked = copy posted
  for i, edit path in marked.lightpaths { path.fixed = i % count == 0 }
  marked
}

// Returns what the plan leaves lit, in order of id.
fn carry_out(posted: Occupancy, plan: RoomPlan) -> List<Lightpath> {
  var replay = Replay(posted), done = 0
  for i, entry in plan.wanted {
    (some(channel), some(after_step)) = (entry.channel, entry.after_step) else continue
    replay.carry_out(plan.steps[done..after_step])
    replay.place(posted.new_lightpaths()[i].on(channel))
    done = after_step
  }

  if done != plan.steps.size { panic("a step is spent on nothing") }
  replay.lightpaths()
}

fn expect_repacked(api: web.Client, posted: Occupancy) {
  plan = finished(api, post(api, "north", posted).job.id)
  var replay = Replay(posted)
  replay.carry_out(plan.steps)

  result = api.get_json<Occupancy>("/jobs/{plan.job.id}/result")
  if result.lightpaths != replay.lightpaths() {
    panic("the result isn't what the repack leaves lit")
  }

  if plan.job.channels_after >= posted.channels { panic("the repack freed no channel") }
}

fn main() {
  server = start()
  ann = join("ann")
  largest = full_ring(max_channels)
  for posted in [full_ring(96), largest, fixing_one_in(10, largest)] {
    if posted.channels > 96 and posted.lightpath_count() != max_lightpaths {
      panic("the ring isn't the largest")
    }

    began = Clock.monotonic()
    id = finished(ann, post(ann, "north", posted).job.id).job.id
    Log.line("{posted.channels} channels took {Clock.monotonic() - began}")

    plan = ann.get_json<RoomPlan>("/jobs/{id}/plan")
    if plan.steps.is_empty() or plan.wanted.size != max_wanted { panic("no room was made") }
    if plan.wanted.any(entry => entry.outcome == "not_found") { panic("a way was missed") }

    result = ann.get_json<Occupancy>("/jobs/{id}/result")
    if result != Occupancy { ..posted, lightpaths: carry_out(posted, plan), wanted: none } {
      panic("the result isn't what the plan leaves lit")
    }

    _ = post(ann, "north", result)
  }

  expect_repacked(ann, fixing_one_in(10, largest).without_wanted())
  _ = exec.stop(server, :kill, 0s)
}
