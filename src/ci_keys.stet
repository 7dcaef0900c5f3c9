// The keys that CI runners upload with. A key belongs to its project, so it goes on working when
// the owner who made it leaves.
import json { Json }
import server/account { Password }
import server/api_keys_sql { Key }
import server/auth
import server/db { Page, Tx }
import server/http { Request }
import server/members
import server/owned
import server/verbs { Verbs }
import ./access { Owner }
import ./database
import ./parameters { Query, names_in }

const keys_route = "GET /projects/:project/keys"

// Any other query parameter gets 400.
pub const queries: List<Query> = [Query { route: keys_route, names: names_in<owned.Wanted<100>>() }]

pub fn add_routes(edit router: http.Router<Text>) {
  router.with(members.slow, group => group.write("POST /projects/:project/keys", add_key))
  router.read(keys_route, list_keys)
  router.change("DELETE /projects/:project/keys/:id", revoke_key)
}

data NewKey is Json { label: Text, password: Password }

// This asks for the password, so that a stolen session can't make a key that outlasts it.
fn add_key(owner: Owner, request: Request, new: NewKey) -> http.Response {
  members.confirm_caller(request, owner.caller, new.password, database.accounts)
  db.transaction(tx => {
    token = auth.new_prefixed_token("key_")
    key = owner.add_key(edit tx, new.label, token)
    http.json(201, json.encode(key)).with_token("key", token)
  })
}

fn list_keys(owner: Owner, paging: owned.Wanted<100>) -> Page<Key> { owner.keys(paging.page()) }

fn revoke_key(owner: Owner, edit tx: Tx, id: Str) { owner.revoke_key(edit tx, id) }
