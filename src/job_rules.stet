// How a job and its steps may change, for `State.rules`. Each of these reads only the rows that
// changed, which have to be the viewer's.
import ./access { Viewer }
import ./jobs { Job, Status }
import ./state { State }

// A new round follows the job's last step, and the job was searching and now counts it.
pub fn steps_go_at_the_end(before: State, after: State, viewer: Viewer) -> Bool {
  after.rounds.all_changes(before.rounds, ((operator, id, last_step), _, stored) => {
    added = viewer.open(stored else return true).steps.size
    was = viewer.open(before.jobs.get((operator, id)) else return false)
    now = viewer.open(after.jobs.get((operator, id)) else return false)
    was.status is :searching
      and added > 0
      and last_step == was.step_count + added
      and last_step == now.step_count
  })
}

// A job starts with no steps, and its counts only change along with a new round.
pub fn counts_follow_steps(before: State, after: State, viewer: Viewer) -> Bool {
  after.jobs.all_changes(before.jobs, ((operator, id), earlier, stored) => {
    now = viewer.open(stored else return true)
    was = viewer.open(
      earlier else return now.step_count == 0 and now.channels_used == now.start.channels_used
    )
    round = (operator, id, now.step_count)
    (now.step_count == was.step_count and now.channels_used == was.channels_used)
      or (after.rounds.has(round) and not before.rounds.has(round))
  })
}

table may_follow(was: Status?, now: Status) -> Bool {
  none             | :queued                          => true
  some(:queued)    | :queued or :searching or :failed => true
  some(:searching) | :searching or :done or :failed   => true
  _                | _                                => false
}

// So a job that's over never changes, and one that has steps isn't queued.
pub fn status_moves_forward(before: State, after: State, viewer: Viewer) -> Bool {
  after.jobs.all_changes(before.jobs, (_, earlier, stored) => {
    now = viewer.open(stored else return true)
    may_follow(earlier.map(was => viewer.open(was).status), now.status)
  })
}

// A job is saved along with its occupancy, and is for that ring from then on.
pub fn jobs_keep_their_rings(before: State, after: State, viewer: Viewer) -> Bool {
  after.occupancies.all_changes(
    before.occupancies,
    (key, _, stored) => stored is none or after.jobs.has(key),
  )
    and after.jobs.all_changes(before.jobs, (key, earlier, stored) => {
      now = viewer.open(stored else return true)
      was = viewer.open(earlier else return after.occupancies.has(key))
      now.ring == was.ring and now.start == was.start
    })
}

// A ring's current job is one of that ring's. It's set by a change that leaves every earlier job
// alone, as a post does, and it's cleared only when that job is deleted.
pub fn only_posts_set_the_current_job(before: State, after: State, viewer: Viewer) -> Bool {
  after.current.all_changes(
    before.current,
    ((operator, ring), earlier, stored) => match (earlier, stored) {
      (_, some(post)) => after.jobs.get((operator, viewer.open(post).job)) is some(job)
        and viewer.open(job).ring == ring
        and after.jobs.all_old_rows(before.jobs, _ => false)
      (some(post), none) => not after.jobs.has((operator, viewer.open(post).job))
      (none, none) => true
    },
  )
}

// A new job outdates its ring's other plans, and a deleted one is no longer current.
pub fn current_follows_jobs(before: State, after: State, viewer: Viewer) -> Bool {
  after.jobs.all_changes(before.jobs, ((_, id), earlier, stored) => match (earlier, stored) {
    (none, some(job)) => names(after, viewer, viewer.open(job).ring, id)
    (some(job), none) => not names(after, viewer, viewer.open(job).ring, id)
    else => true
  })
}

// Whether the ring's last post names this job.
fn names(state: State, viewer: Viewer, ring: Str, id: Str) -> Bool {
  state.current.get(viewer.key(ring)) is some(post) and viewer.open(post).job == id
}
