// A defragmentation job, and each way in which one is read or changed.
import error
import server/private_rows { Private }
import server/saved_state { Tx }
import ./access { Viewer }
import ./occupancy { Name, Occupancy }
import ./ring { Ring }
import ./state { State }

pub type Status = queued

// What's worked out from an occupancy before it's saved, so that other writers needn't wait for it.
pub data Survey { channels_used: Int, peak_load: Int }

pub fn survey(ring: Ring) -> Survey {
  Survey { channels_used: ring.channels_used(), peak_load: ring.peak_load() }
}

// A job's occupancy is large, so it has a table of its own.
pub data Job { ring: Name, queued_at: Moment, start: Survey, status: Status = :queued }

// Someone else's job gets 404, as if it didn't exist.
pub fn get(state: State, viewer: Viewer, id: Str) -> Job {
  viewer.open(error.found(state.jobs.get(viewer.key(id))))
}

pub fn occupancy_of(state: State, viewer: Viewer, id: Str) -> Occupancy {
  viewer.open(error.found(state.occupancies.get(viewer.key(id))))
}

// Returns the new job's id.
pub fn queue(edit state: State, edit tx: Tx, ring: Name, posted: Occupancy, start: Survey) -> Text {
  viewer = access.writer_for(tx)
  id = tx.new_id()
  state.jobs.insert(
    viewer.key(id),
    Private(viewer.operator(), Job { ring, queued_at: tx.now, start }),
  )
  state.occupancies.insert(viewer.key(id), Private(viewer.operator(), posted))
  id
}
