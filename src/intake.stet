// Checks a posted occupancy, and words each refusal for the operator.
import error
import json
import sha256
import ./occupancy { Occupancy }
import ./ring { Flaw, Ring }

// What's worked out from an occupancy before it's saved, so that other writers needn't wait for it.
pub data Survey {
  fingerprint: [u8; 32],  // Two occupancies have the same one just when they're the same.
  channels_used: Int,
  peak_load: Int,
}

// An occupancy that has passed its checks, with its lightpaths in order of id.
pub type Checked { pub readonly occupancy: Occupancy, pub readonly survey: Survey }

// Fails with 400 if the occupancy can't be a real ring's.
pub fn check_occupancy(posted: Occupancy) -> Checked {
  ring = Ring(posted) catch flaw { fail refusal(posted, flaw) }

  // Listing the same lightpaths in another order doesn't make it another ring.
  var occupancy = posted
  occupancy.lightpaths.sort_by(path => path.id[..])
  survey = Survey {
    fingerprint: sha256.sha256(json.encode(occupancy)),
    channels_used: ring.channels_used(),
    peak_load: ring.peak_load(),
  }

  Checked { occupancy, survey }
}

fn refusal(posted: Occupancy, flaw: Flaw) -> error.Error {
  match flaw {
    :duplicate_id(i) =>
      about(i, error.bad_request("an earlier lightpath has this id", code: "duplicate_id"))
    :no_such_node(i) =>
      about(i, error.bad_request("the ring's nodes are 1 to {posted.nodes}", code: "no_such_node"))
    :same_endpoints(i) =>
      about(i, error.bad_request("a lightpath joins two different nodes", code: "same_endpoints"))
    :no_such_channel(i) => about(
      i,
      error.bad_request("the ring's channels are 1 to {posted.channels}", code: "no_such_channel"),
    )
    :clash(i, other, link) => about(
      i,
      error.bad_request("lightpaths[{other}] holds the same channel on link {link}", code: "clash"),
    )
  }
}

fn about(path: Size, take refused: error.Error) -> error.Error {
  error.with_field(refused, "lightpaths[{path}]")
}
