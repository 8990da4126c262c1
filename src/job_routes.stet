// The routes for an operator's defragmentation jobs.
import json { Json }
import server/http { Accepted, Reply, Request, Response, SignedIn }
import server/private_rows { Private }
import server/verbs { Verbs }
import ./access
import ./intake
import ./occupancy { Occupancy }
import ./state { database }

// The largest ring takes about 0.6 MB, or 1 MB if it's indented.
const large_body = http.Options { max_body: 2_000_000 }

pub fn add_routes(edit router: http.Router<Text>) {
  // allow(mass-assignment): the operator sets every field of an occupancy.
  router.with(large_body, group => group.write("POST /jobs", post))
}

data JobReply is Json { id: Text }

fn post(caller: SignedIn<Text>, request: Request, posted: Occupancy) -> Response {
  request.compute(() => { _ = intake.ring_from(posted) })
  database.write(request, caller, (state, tx) => {
    viewer = access.writer_for(tx)
    id = tx.new_id()
    state.occupancies.insert(viewer.key(id), Private(viewer.operator(), posted))
    Accepted(JobReply { id }).respond()
  })
}
