// Tells watchers when a job has news, by a server-sent event named "changed". They then read the
// steps that they don't have yet.
import server/http { Request, SignedIn }
import server/updates
import ./access
import ./jobs
import ./state { database }

// The stream stays open after the search, since a later post of the ring can outdate the plan. It
// ends if the job is deleted, or the caller's key is revoked.
pub fn watch(caller: SignedIn<Text>, edit out: http.Stream, request: Request, id: Str) {
  updates.notify_on_change(request, caller.id, edit out, () => {
    state = database.state()
    viewer = access.viewer_for(caller, database.members())
    job = jobs.get(state, viewer, id)
    (job.status, job.step_count, jobs.last_post(state, viewer, job.ring))
  })
}
