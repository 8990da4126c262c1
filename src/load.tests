import ./model
import ./random_rings { fragmented }

test "the peak load is the model's" (seed: u32, tries: u8) {
  posted = fragmented(seed, nodes: 7, channels: 5, tries, longest: 6)
  expect peak_load(Ring(posted)) == model.peak_load(posted)
}
