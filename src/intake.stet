// Checks a posted occupancy, and words each refusal for the operator.
import error
import json
import sha256
import ./occupancy { Occupancy }
import ./ring { Flaw, Ring, distinct_channels, is_in_id_order, is_peak_load, is_real, is_same_ring }

// What's worked out from an occupancy before it's saved, so that other writers needn't wait for it.
pub data Survey {
  fingerprint: [u8; 32],  // a hash, by which an earlier job for the same occupancy is found
  channels_used: Int,
  peak_load: Int,
}

// This leaves out the fingerprint, since a rule about stored rows can't call code that allocates.
pub spec fn Survey.describes(self, posted: Occupancy) -> Bool {
  @channels_used == distinct_channels(posted.lightpaths)
    and is_peak_load(posted.nodes, posted.lightpaths, @peak_load)
}

fn fingerprint_of(posted: Occupancy) -> [u8; 32] { sha256.sha256(json.encode(posted)) }

// An occupancy that has passed its checks, with its lightpaths in order of id.
pub type Checked { pub readonly occupancy: Occupancy, pub readonly survey: Survey }
  claim is_real(@occupancy) and is_in_id_order(@occupancy.lightpaths)
  claim @survey.describes(@occupancy) and @survey.fingerprint == fingerprint_of(@occupancy)

// Fails with 400 if the occupancy can't be a real ring's.
pub fn check_occupancy(posted: Occupancy) -> Checked {
  claim succeeds == is_real(posted)
  claim if succeeds { is_same_ring(result.occupancy, posted) }

  as_posted = Ring(posted) catch flaw { fail refusal(posted, flaw) }
  ring = as_posted.in_id_order()
  occupancy = ring.occupancy()
  survey = Survey {
    fingerprint: fingerprint_of(occupancy),
    channels_used: ring.channels_used(),
    peak_load: ring.peak_load(),
  }

  Checked { occupancy, survey }
}

// So two posts are of the same ring just when their checked occupancies are equal.
pub proof fn a_ring_has_one_checked_form(a: Checked, b: Checked) {
  claim is_same_ring(a.occupancy, b.occupancy) == (a.occupancy == b.occupancy)
  claim if is_same_ring(a.occupancy, b.occupancy) { a.survey.fingerprint == b.survey.fingerprint }

  // Ids never tie, so there's only one sorted order.
  if is_same_ring(a.occupancy, b.occupancy) {
    permutation_sorted(a.occupancy.lightpaths, b.occupancy.lightpaths, (x, y) => x.id < y.id)
  }
}

fn refusal(posted: Occupancy, flaw: Flaw) -> error.Error {
  match flaw {
    :duplicate_id(i) =>
      about(i, error.bad_request("an earlier lightpath has this id", code: "duplicate_id"))
    :no_such_node(i) =>
      about(i, error.bad_request("the ring's nodes are 1 to {posted.nodes}", code: "no_such_node"))
    :same_endpoints(i) =>
      about(i, error.bad_request("a lightpath joins two different nodes", code: "same_endpoints"))
    :no_such_channel(i) => about(
      i,
      error.bad_request("the ring's channels are 1 to {posted.channels}", code: "no_such_channel"),
    )
    :clash(i, other, link) => about(
      i,
      error.bad_request("lightpaths[{other}] holds the same channel on link {link}", code: "clash"),
    )
  }
}

fn about(path: Size, take refused: error.Error) -> error.Error {
  error.with_field(refused, "lightpaths[{path}]")
}
