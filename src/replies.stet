// What clients are shown of a job. These aren't the stored types, so that a field that's added to
// one of those isn't sent by accident.
import json { Json }
import ./access { Viewer }
import ./jobs { Status }
import ./state { State }

pub data Summary is Json {
  id: Text,
  ring: Text,
  status: Status,
  queued_at: Moment,
  channels_before: Int,
  peak_load: Int,
}

pub fn summary(state: State, viewer: Viewer, id: Str) -> Summary {
  job = jobs.get(state, viewer, id)
  Summary {
    id,
    ring: job.ring,
    status: job.status,
    queued_at: job.queued_at,
    channels_before: job.start.channels_used,
    peak_load: job.start.peak_load,
  }
}
