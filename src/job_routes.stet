// The routes for an operator's defragmentation jobs.
import server/http { Request, Response, SignedIn }
import server/verbs { Verbs }
import ./access
import ./intake
import ./jobs
import ./occupancy { Name, Occupancy }
import ./replies { PlanReply, Summary }
import ./state { database }

// The largest ring takes about 0.6 MB, or 1 MB if it's indented.
const large_body = http.Options { max_body: 2_000_000 }

pub fn add_routes(edit router: http.Router<Text>) {
  // allow(mass-assignment): the operator sets every field of an occupancy.
  router.with(large_body, group => group.write("POST /rings/:ring/jobs", post))
  router.read("GET /jobs/:id", show)
  router.read("GET /jobs/:id/plan", show_plan)
  router.read("GET /jobs/:id/occupancy", show_occupancy)
}

// Replies with the plan so far: 200 if it's complete, and otherwise 202.
fn post(caller: SignedIn<Text>, request: Request, ring: Name, posted: Occupancy) -> Response {
  checked = request.compute(() => intake.check_occupancy(posted))
  database.write(request, caller, (state, tx) => {
    id = jobs.post(edit state, edit tx, ring, checked)
    plan = replies.plan(state, access.writer_for(tx), id)
    http.json_of(if plan.job.status is :done { 200 } else { 202 }, plan)
  })
}

fn show(caller: SignedIn<Text>, request: Request, id: Str) -> Summary {
  database.read(request, state => replies.summary(state, access.viewer_for(caller), id))
}

fn show_plan(caller: SignedIn<Text>, request: Request, id: Str) -> PlanReply {
  database.read(request, state => replies.plan(state, access.viewer_for(caller), id))
}

fn show_occupancy(caller: SignedIn<Text>, request: Request, id: Str) -> Occupancy {
  database.read(request, state => jobs.occupancy_of(state, access.viewer_for(caller), id))
}
