// The routes for an operator's defragmentation jobs.
import error
import json { Json }
import server/http { Request, Response, SignedIn }
import server/verbs { Verbs }
import ./access
import ./field_staff
import ./intake
import ./jobs { StepCount }
import ./live
import ./occupancy { Name, Occupancy }
import ./quota
import ./replies { PlanReply, Summary }
import ./state { database }

// The largest ring takes about 0.6 MB, or 1 MB if it's indented.
const large_body = http.Options { max_body: 2_000_000 }

pub fn add_routes(edit router: http.Router<Text>) {
  // allow(mass-assignment): the operator sets every field of an occupancy.
  router.with(large_body, group => group.write("POST /rings/:ring/jobs", post))
  router.write("DELETE /jobs/:id", delete)

  router.with(field_staff.may_call, group => {
    group.read("GET /jobs", list)
    group.read("GET /jobs/:id", show)
    group.read("GET /jobs/:id/plan", show_plan)
    group.read("GET /jobs/:id/occupancy", show_occupancy)
    group.read("GET /jobs/:id/result", show_result)
    group.stream("GET /jobs/:id/events", live.watch)
  })
}

// Replies with the plan so far: 200 if it's complete, and otherwise 202.
fn post(caller: SignedIn<Text>, request: Request, ring: Name, posted: Occupancy) -> Response {
  claim before jobs.post(_, _, name, saved, _) {
    name == ring and any intake.check_occupancy(given) returned made {
      given == posted and identical(made, saved)
    }
  }

  // Even for a repeated request, the reply is the whole plan as this call found it.
  claim if succeeds {
    any replies.plan(_, _, _, after) returned found {
      after == 0 and http.json_of<PlanReply>(_, found) returned _
    }
  }

  checked = request.compute(() => intake.check_occupancy(posted))
  written = database.write(request, caller, (state, tx) => {
    id = jobs.post(edit state, edit tx, ring, checked, quota.in_force())
    http.json_of(202, Receipt { job: JobId { id } })
  })

  viewer = access.viewer_for(caller, database.members())
  plan = replies.plan(
    database.state(),
    viewer,
    job_id_in(written),
  ) catch error.Error { status: 404, .. } {
    fail error.conflict("this post's job has since been deleted", code: "job_deleted")
  }

  reply = http.json_of(if plan.job.status is :done { 200 } else { 202 }, plan)
  if written.is_repeat { reply.as_repeat() } else { reply }
}

// What's stored for a post's idempotency key, since a plan is large and goes out of date. Earlier
// releases stored a whole PlanReply, which can also be read as this.
data Receipt is Json { job: JobId }
data JobId is Json { id: Text }

fn job_id_in(written: Response) -> Text {
  body = written.bytes() else panic("a receipt holds no secret")
  receipt = json.decode<Receipt>(body) catch _ { panic("a post's receipt can't be read") }
  receipt.job.id
}

fn delete(caller: SignedIn<Text>, request: Request, id: Str) -> Response {
  database.write(request, caller, (state, tx) => {
    jobs.delete(edit state, tx, id)
    http.empty(204)
  })
}

type PageSize = Int where 1 <= it <= 200
data ListQuery is http.Query { ring: Name?, from: Text = "", limit: PageSize = 50 }

data JobList { jobs: List<Summary>, next: Text? }
JobList is Json { writes_null = true }

// Newest first. An operator has few enough jobs to look at each for its ring.
fn list(caller: SignedIn<Text>, request: Request, query: ListQuery) -> JobList {
  viewer = access.viewer_for(caller, database.members())
  database.read(request, state => {
    rows = state.jobs.all().under(viewer.operator()).reversed()
    page = rows.page(query.from, query.limit, ((_, id), stored) => {
      if query.ring is some(ring) and viewer.open(stored).ring != ring { return none }
      replies.summary(state, viewer, id)
    })

    JobList { jobs: page.items, next: page.next }
  })
}

fn show(caller: SignedIn<Text>, request: Request, id: Str) -> Summary {
  claim if succeeds {
    any replies.summary(_, _, asked) returned reply { asked == id and reply == result }
  }

  viewer = access.viewer_for(caller, database.members())
  database.read(request, state => replies.summary(state, viewer, id))
}

data Seen is http.Query { after: StepCount = 0 }

fn show_plan(caller: SignedIn<Text>, request: Request, id: Str, seen: Seen) -> PlanReply {
  claim if succeeds {
    any replies.plan(_, _, asked, after) returned reply {
      asked == id and after == seen.after and reply == result
    }
  }

  viewer = access.viewer_for(caller, database.members())
  database.read(request, state => replies.plan(state, viewer, id, seen.after))
}

fn show_occupancy(caller: SignedIn<Text>, request: Request, id: Str) -> Occupancy {
  claim if succeeds {
    any jobs.occupancy_of(_, _, asked) returned reply { asked == id and reply == result }
  }

  viewer = access.viewer_for(caller, database.members())
  database.read(request, state => jobs.occupancy_of(state, viewer, id))
}

fn show_result(caller: SignedIn<Text>, request: Request, id: Str) -> Occupancy {
  claim if succeeds {
    any replies.result_of(_, _, asked) returned reply { asked == id and reply == result }
  }

  viewer = access.viewer_for(caller, database.members())
  database.read(request, state => replies.result_of(state, viewer, id))
}
