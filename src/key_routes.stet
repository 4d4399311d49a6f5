// The keys with which gateways submit labels. A key acts for the tenant who created it, but only on
// routes that list "key" in their `caller_kinds`. It ends when it's revoked, or when the tenant
// changes their password or leaves.
import json { Json }
import server/account
import server/api_keys
import server/http { Request, Response, SignedIn }
import server/members
import server/verbs { Verbs }
import ./open_requests { stop_counting_after }
import ./passwords { grace_for, in_turn }
import ./state { database }

const max_keys = 1_000

pub fn add_routes(edit router: http.Router<Text>) {
  router.with(members.slow, group => group.write("POST /keys", create))
  router.read("GET /keys", list)
  router.write("DELETE /keys/:id", revoke)
}

data NewKey is Json { label: Text, password: account.Password? }

// A key outlasts its session. So ten minutes after logging in, this takes the password too.
fn create(caller: SignedIn<Text>, request: Request, new: NewKey) -> Response {
  in_turn(
    caller,
    new.password,
    () => api_keys.create(
      request,
      caller,
      new.password,
      new.label,
      database,
      grace_for(new.password),
      (_, _, key) => http.json_of(201, key),
      max_keys: max_keys,
    ),
  )
}

data KeyList is Json { keys: List<api_keys.Key> }

fn list(caller: SignedIn<Text>) -> KeyList {
  KeyList { keys: api_keys.list(database.members(), :member(caller.id)) }
}

fn revoke(caller: SignedIn<Text>, request: Request, id: Str) -> Response {
  stop_counting_after(caller.id, () => database.write(request, caller, (_, tx) => {
    api_keys.revoke(edit tx, :member(tx.caller_id), id)

    // Restoring a backup brings the key back, so the operator needs to know that it was revoked.
    tx.log_after_commit("keys: {tx.caller_id} revoked {id}")
    http.empty(204)
  }))
}
