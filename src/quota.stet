// How many lightpaths an operator's jobs hold in all, and how many they may.
import server/private_rows { Private }
import server/store
import ./occupancy { Occupancy }
import ./state { JobKey, State }

pub const limit = 300_000

// The store works these totals out from the rows, so they also count an earlier release's jobs.
pub data OccupancyIndexes { lightpaths: store.Index<Text> }  // by operator

pub OccupancyIndexes is store.Indexes<JobKey, Private<Occupancy>> {
  fn add_keys(edit self, key: JobKey, stored: Private<Occupancy>) {
    @lightpaths.add_amount(key.0, stored.read_for_index(@lightpaths).lightpaths.size)
  }
}

// Every job has its occupancy for as long as it's kept, so they all count.
pub fn held_by(state: State, operator: Str) -> Size {
  state.occupancies.sum_by(it => it.lightpaths, operator)
}
