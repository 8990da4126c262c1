// How many lightpaths an operator's jobs hold in all, and how many they may.
import error
import settings
import server/private_rows { Private }
import server/store
import ./occupancy { Occupancy, max_lightpaths }
import ./state { JobKey, State }

// The most lightpaths that each operator's jobs may hold.
pub data Quota { lightpaths: Int = 300_000 }

// A setting can't be so low that the largest ring would never fit.
pub fn from_settings() -> Quota {
  given = Env.get("LIGHTPATH_QUOTA") else return Quota {}
  if given.to_int() is some(lightpaths) and lightpaths >= max_lightpaths {
    return Quota { lightpaths }
  }

  fail settings.invalid("LIGHTPATH_QUOTA", "has to be a whole number of at least {max_lightpaths}")
}

// The quota that the server was started with.
pub fn in_force() -> Quota { settings.Given<Quota>.get() }

// The store works these totals out from the rows, so they count jobs that predate the quota.
pub data OccupancyIndexes { lightpaths: store.Index<Text> }  // by operator

pub OccupancyIndexes is store.Indexes<JobKey, Private<Occupancy>> {
  fn add_keys(edit self, key: JobKey, stored: Private<Occupancy>) {
    @lightpaths.add_amount(key.0, stored.read_for_index(@lightpaths).lightpath_count())
  }
}

// Every job has its occupancy for as long as it's kept, so they all count.
pub fn held_by(state: State, operator: Str) -> Size {
  state.occupancies.sum_by(it => it.lightpaths, operator)
}

// Whether the operator's jobs would be within the quota with one more, for this occupancy.
pub spec fn Quota.admits(self, state: State, operator: Str, posted: Occupancy) -> Bool {
  held_by(state, operator) + posted.lightpaths.size + (posted.wanted?.size else 0) <= @lightpaths
}

// Fails with 409 if another job, with this occupancy, would take the operator over the quota.
pub fn Quota.enforce(self, state: State, operator: Str, posted: Occupancy) {
  held = held_by(state, operator)
  if held + posted.lightpath_count() > @lightpaths {
    fail error.conflict(
      "your jobs hold {held} lightpaths, and this ring would exceed your quota of {@lightpaths}",
      code: "over_quota",
    )
  }
}
