// The machine keys that collectors sign in with. They belong to a team and not to the admin who
// made them, so a new password doesn't cut the collectors off and send every peer down.
import json { Json }
import server/account
import server/api_keys
import server/http { Request, Response, Staff }
import server/members
import server/verbs { Verbs }
import ./state { database }

// This is the only team, so every team's key is a collector's.
const team = "collectors"

pub fn add_routes(edit router: http.Router<Text>) {
  router.read("GET /keys", list)
  router.write("DELETE /keys/:id", revoke)
  router.with(members.slow, group => group.write("POST /keys", create))
}

// A key outlasts the session that makes it, so making one takes the admin's password.
data NewKey is Json { label: Text, password: account.Password }

fn create(admin: Staff<Text>, request: Request, new: NewKey) -> Response {
  api_keys.create(
    request,
    http.caller_of_staff(admin),
    new.password,
    new.label,
    database,
    password_grace: 0s,
    respond: (_, _, key) => http.json_of(201, key),
    rights: :team(team),
  )
}

data KeyList is Json { keys: List<api_keys.Key> }

fn list(_: Staff<Text>) -> KeyList {
  KeyList { keys: api_keys.list(database.members(), :team(team)) }
}

fn revoke(admin: Staff<Text>, request: Request, id: Str) -> Response {
  database.write(request, admin, (_, tx) => {
    api_keys.revoke(edit tx, :team(team), id)
    http.empty(204)
  })
}
