// A job's progress, as server-sent events:
// - "step" for each retune, with its number as the event's id
// - "progress" when the job's summary changes
// - "end" with the last summary, once the job is over
// - "gone" if the job is deleted meanwhile
import error
import json
import sse
import server/http { Request, SignedIn }
import server/rules
import server/updates
import ./access { Viewer }
import ./replies { Summary }
import ./state { State, database }
import ./jobs

const steps_per_batch = 100

// The id of the "end" event.
const end_id = "end"

// What a client has been sent.
data Position { steps: Int, summary: Summary? = none }

pub fn watch(caller: SignedIn<Text>, edit out: http.Stream, request: Request, id: Str) {
  viewer = access.viewer_for(caller, database.members())
  job = jobs.get(database.state(), viewer, id)
  last_id = request.header("last-event-id") else "0"

  // A browser reconnects whenever a stream ends, until it's sent a 204.
  if last_id == end_id and job.status.is_over { return out.send(http.empty(204)) }
  steps = last_id.to_int() else fail unknown_event()
  if not (0 <= steps <= job.step_count) { fail unknown_event() }

  updates.stream(
    request,
    rules.caller(caller),
    updates.Options { final_event: sse.Event { name: "gone", data: "\{}" } },
    edit out,
    Position { steps },
    () => (database.state(), database.members()),
    (state, position, events) => next_events(state, viewer, id, edit position, edit events),
  )
}

fn unknown_event() -> error.Error { error.bad_request("Last-Event-ID isn't one of this job's") }

fn next_events(
  state: State,
  viewer: Viewer,
  id: Str,
  edit position: Position,
  edit events: List<sse.Event>,
) -> updates.Next {
  summary = replies.summary(state, viewer, id)
  for step in replies.steps(state, viewer, id, after: position.steps, limit: steps_per_batch) {
    events.push(sse.Event { name: "step", id: "{step.step}", data: json.encode(step) })
    position.steps = step.step
  }

  if position.steps < summary.step_count { return :more }
  if summary.status.is_over {
    events.push(sse.Event { name: "end", id: end_id, data: json.encode(summary) })
    return :end
  }

  if position.summary != summary {
    events.push(sse.Event { name: "progress", data: json.encode(summary) })
    position.summary = summary
  }

  :wait
}
