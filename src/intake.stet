// Checks a posted occupancy, and words each refusal for the operator.
import error
import json
import sha256
import ./arcs { fits }
import ./load { is_peak_load, peak_load }
import ./occupancy { Occupancy, max_lightpaths }
import ./ring { Flaw, Ring, distinct_channels, is_in_id_order, is_real, is_same_ring }

// A room job makes room for the lightpaths that are wanted.
pub type Kind = repack | room

// What's worked out from an occupancy before it's saved, so that other writers needn't wait for it.
pub data Survey {
  fingerprint: [u8; 32],  // a hash, by which an earlier job for the same occupancy is found
  channels_used: Int,
  peak_load: Int,
  kind: Kind = :repack,
}

// This leaves out the fingerprint, since a rule about stored rows can't call code that allocates.
pub spec fn Survey.describes(self, posted: Occupancy) -> Bool {
  @channels_used == distinct_channels(posted.lightpaths)
    and is_peak_load(posted.nodes, posted.lightpaths, @peak_load)
    and (@kind is :room) == (posted.wanted is not none)
}

fn fingerprint_of(posted: Occupancy) -> [u8; 32] { sha256.sha256(json.encode(posted)) }

// Whether each wanted lightpath fits the ring and has an id of its own, and there aren't too many.
pub spec fn is_fit_to_want(posted: Occupancy) -> Bool {
  wanted = posted.new_lightpaths()
  posted.lightpaths.size + wanted.size <= max_lightpaths and every i in 0..wanted.size {
    fits(posted.nodes, posted.channels, wanted[i].route())
      and (every path in posted.lightpaths { path.id != wanted[i].id })
      and every j in 0..i { wanted[j].id != wanted[i].id }
  }
}

// An occupancy that has passed its checks, with its lit lightpaths in order of id.
pub type Checked { pub readonly occupancy: Occupancy, pub readonly survey: Survey }
  claim is_real(@occupancy) and is_in_id_order(@occupancy.lightpaths)
  claim @survey.describes(@occupancy) and @survey.fingerprint == fingerprint_of(@occupancy)

// Fails with 400 if the occupancy can't be a real ring's, or wants what no ring could have.
pub fn check_occupancy(posted: Occupancy) -> Checked {
  claim succeeds == (is_real(posted) and is_fit_to_want(posted))
  claim if succeeds { is_same_ring(result.occupancy, posted) }

  as_posted = Ring(posted) catch flaw { fail refusal(posted, "lightpaths", flaw) }
  check_wanted(posted)
  ring = as_posted.in_id_order()
  occupancy = Occupancy { ..ring.occupancy(), wanted: posted.wanted }
  survey = Survey {
    fingerprint: fingerprint_of(occupancy),
    channels_used: ring.channels_used(),
    peak_load: peak_load(ring),
    kind: if posted.wanted is none { :repack } else { :room },
  }

  Checked { occupancy, survey }
}

fn check_wanted(posted: Occupancy) {
  claim succeeds == is_fit_to_want(posted)

  wanted = posted.new_lightpaths()
  if posted.lightpaths.size + wanted.size > max_lightpaths {
    fail error.with_field(
      error.bad_request(
        "a ring may have {max_lightpaths} lightpaths, lit and wanted",
        code: "too_many_lightpaths",
      ),
      "wanted",
    )
  }

  for i, new in wanted {
    if posted.lightpaths.any(path => path.id == new.id)
        or wanted[..i].any(other => other.id == new.id) {
      fail refusal(posted, "wanted", :duplicate_id(i))
    }

    if max(new.from, new.to) > posted.nodes { fail refusal(posted, "wanted", :no_such_node(i)) }
    if new.from == new.to { fail refusal(posted, "wanted", :same_endpoints(i)) }
  }
}

// So two posts are of the same ring just when their checked occupancies are equal.
pub proof fn a_ring_has_one_checked_form(a: Checked, b: Checked) {
  claim is_same_ring(a.occupancy, b.occupancy) == (a.occupancy == b.occupancy)
  claim if is_same_ring(a.occupancy, b.occupancy) { a.survey.fingerprint == b.survey.fingerprint }

  // Ids never tie, so there's only one sorted order.
  if is_same_ring(a.occupancy, b.occupancy) {
    permutation_sorted(a.occupancy.lightpaths, b.occupancy.lightpaths, (x, y) => x.id < y.id)
  }
}

// `list` is the field that the flawed lightpath is in.
fn refusal(posted: Occupancy, list: Str, flaw: Flaw) -> error.Error {
  (path, refused) = match flaw {
    :duplicate_id(i) =>
      (i, error.bad_request("an earlier lightpath has this id", code: "duplicate_id"))
    :no_such_node(i) =>
      (i, error.bad_request("the ring's nodes are 1 to {posted.nodes}", code: "no_such_node"))
    :same_endpoints(i) =>
      (i, error.bad_request("a lightpath joins two different nodes", code: "same_endpoints"))
    :no_such_channel(i) => (
      i,
      error.bad_request("the ring's channels are 1 to {posted.channels}", code: "no_such_channel"),
    )
    :clash(i, other, link) => (
      i,
      error.bad_request("lightpaths[{other}] holds the same channel on link {link}", code: "clash"),
    )
  }

  error.with_field(refused, "{list}[{path}]")
}
