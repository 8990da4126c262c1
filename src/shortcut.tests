import random
import ./arcs { arc_of }
import ./layout { bits_of }
import ./random_rings { nearly_full, wanting }
import ./ring { Ring }
import ./room_model

test "of a random walk of retunes, what's kept leaves room, and has no step to spare" {
  var shortened = 0
  for seed in 0..1000 {
    ring = nearly_full(seed, nodes: 10, channels: 5, longest: 3, dark: 0.35)
    new = wanting(ring, seed + 1, count: 1, longest: 9).new_lightpaths()[0].route()
    if room_model.leaves_room(ring, [], new) { continue }

    var rng = random.new(seed), walked = Layout(Ring(ring)), steps = List<Retune>()
    for _ in 0..500 {
      (path, channel) = (rng.below(ring.lightpaths.size), rng.between(1, 5))
      if walked.is_free(path, channel) { steps.push(walked.retune(path, channel)) }
    }

    kept = needed_steps(Workspace(Ring(ring)), steps, bits_of(arc_of(new), ring.nodes))
    if room_model.leaves_room(ring, steps.map(step => (step.path, step.light)), new) {
      expect kept is not none
    }

    if kept is some(needed) {
      expect room_model.just_leaves_room(ring, needed.map(step => (step.path, step.light)), new)
      if needed.size > 2 { shortened += 1 }
    }
  }

  expect shortened >= 100
}
