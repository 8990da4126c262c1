// How many lightpaths an operator's jobs hold in all, and how many they may.
import error
import server/private_rows { Private }
import server/store
import ./occupancy { Occupancy }
import ./state { JobKey, State }

pub const limit = 300_000

// The store works these totals out from the rows, so they also count an earlier release's jobs.
pub data OccupancyIndexes { lightpaths: store.Index<Text> }  // by operator

pub OccupancyIndexes is store.Indexes<JobKey, Private<Occupancy>> {
  fn add_keys(edit self, key: JobKey, stored: Private<Occupancy>) {
    @lightpaths.add_amount(key.0, stored.read_for_index(@lightpaths).lightpaths.size)
  }
}

// Every job has its occupancy for as long as it's kept, so they all count.
pub fn held_by(state: State, operator: Str) -> Size {
  state.occupancies.sum_by(it => it.lightpaths, operator)
}

// Whether the operator's jobs would be within the quota with one more, for this occupancy.
pub spec fn has_room(state: State, operator: Str, posted: Occupancy) -> Bool {
  held_by(state, operator) + posted.lightpaths.size <= limit
}

// Fails with 409 if the operator has no room for another job with this occupancy.
pub fn check_room(state: State, operator: Str, posted: Occupancy) {
  held = held_by(state, operator)
  if held + posted.lightpaths.size > limit {
    fail error.conflict(
      "your jobs hold {held} lightpaths, and this one would take them over your quota of {limit}",
      code: "over_quota",
    )
  }
}
