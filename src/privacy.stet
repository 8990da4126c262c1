// Proves that what an operator and their field staff are told of a job doesn't depend on anyone
// else's rows. Nothing calls this code.
import error
import ./access { Viewer }
import ./jobs { StepCount }
import ./occupancy { Occupancy }
import ./replies { PlanReply, Summary }
import ./soundness { is_sound, is_sound_at, job_at, saved_steps }
import ./state { State }

// The routes under GET /jobs/:id, apart from its events.
pub type Get = summary | plan(after: StepCount) | occupancy | result

type Reply = summary(Summary) | plan(PlanReply) | occupancy(Occupancy) | refused(error.Error)

fn reply_to(state: State, viewer: Viewer, id: Str, get: Get) -> Reply {
  match get {
    :summary => Reply.summary(replies.summary(state, viewer, id))
    :plan(after) => Reply.plan(replies.plan(state, viewer, id, after))
    :occupancy => Reply.occupancy(jobs.occupancy_of(state, viewer, id))
    :result => Reply.occupancy(replies.result_of(state, viewer, id))
  } catch refusal {
    :refused(refusal)
  }
}

spec fn has_same_rows(a: State, b: State, operator: Text) -> Bool {
  every id: Text {
    identical(a.jobs.row((operator, id)), b.jobs.row((operator, id)))
      and identical(a.occupancies.row((operator, id)), b.occupancies.row((operator, id)))
      and identical(a.current.row((operator, id)), b.current.row((operator, id)))
      and every last: Int {
        identical(a.rounds.row((operator, id, last)), b.rounds.row((operator, id, last)))
      }
  }
}

pub fn other_operators_change_no_reply(
  a: State,
  b: State,
  viewer: Viewer,
  id: Str,
  get: Get,
) -> ProofOnly<Bool> fails nothing {
  claim result

  spec key = viewer.key(id)
  spec is_alike = is_sound(a) and is_sound(b) and has_same_rows(a, b, key.0)
  prove if is_alike {
    is_sound_at(a, key) and is_sound_at(b, key) and saved_steps(a, key) == saved_steps(b, key)
  } by {
    soundness.same_rounds_same_steps(a, b, key, job_at(a, key)?.step_count else 0)
  }

  (first, second) = (reply_to(a, viewer, id, get), reply_to(b, viewer, id, get))
  proof_only(not is_alike or identical(first, second))
}
