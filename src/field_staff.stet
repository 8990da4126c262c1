// The keys that an operator gives to field staff. A key can read and watch that operator's jobs,
// and do nothing else. To server/api_keys, an operator is a team.
import json { Json }
import server/account
import server/api_keys { Key }
import server/http { Request, Response, SignedIn }
import server/members
import server/verbs { Verbs }
import ./occupancy { Name }
import ./state { database }

// The options for routes that field staff may call as well as operators.
pub const may_call = http.Options { caller_kinds: ["_", "team_key"] }

pub fn add_routes(edit router: http.Router<Text>) {
  router.with(members.slow, group => group.write("POST /staff-keys", issue))
  router.read("GET /staff-keys", list)
  router.write("DELETE /staff-keys/:id", revoke)
}

data NewKey is Json { label: Name, password: account.Password }

// A key outlasts a session, so this needs the password.
fn issue(caller: SignedIn<Text>, request: Request, new: NewKey) -> Response {
  api_keys.create(
    request,
    caller,
    new.password,
    new.label,
    database,
    password_grace: 0s,
    (_, _, key) => http.json_of(201, key),
    rights: :team(caller.id),
  )
}

data KeyList is Json { keys: List<Key> }

fn list(caller: SignedIn<Text>) -> KeyList {
  KeyList { keys: api_keys.list(database.members(), :team(caller.id)) }
}

fn revoke(caller: SignedIn<Text>, request: Request, id: Str) -> Response {
  database.write(request, caller, (_, tx) => {
    api_keys.revoke(edit tx, :team(tx.user_id), id)
    http.empty(204)
  })
}
