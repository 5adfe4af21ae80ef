// The machine keys that collectors sign in with. They belong to a team and not to the admin who
// made them, so a new password doesn't cut the collectors off and send every peer down.
import json { Json }
import server/account
import server/api_keys
import server/http { Request, Response, Staff }
import server/members
import server/verbs { Verbs }
import ./audit
import ./state { database }

// This is the only team, so every team's key is a collector's.
const team = "collectors"

pub fn add_routes(edit router: http.Router<Text>) {
  router.read("GET /keys", list)
  router.write("DELETE /keys/:id", revoke)
  router.with(members.slow, group => group.write("POST /keys", create))
}

// A key outlasts the session that makes it, so making one takes the admin's password.
data NewKey is Json { label: Text, password: account.Password }

fn create(admin: Staff<Text>, request: Request, new: NewKey) -> Response {
  caller = http.caller_of_staff(admin)
  audit.recording_refusal(caller.id, "POST /keys", () => {
    api_keys.create(
      request,
      caller,
      new.password,
      new.label,
      database,
      password_grace: 0s,
      respond: (_, tx, key) => {
        audit.record(edit tx, "added key {key.id}")
        http.json_of(201, key)
      },
      rights: :team(team),
    )
  })
}

data KeyList is Json { keys: List<api_keys.Key> }

fn list(_: Staff<Text>) -> KeyList {
  KeyList { keys: api_keys.list(database.members(), :team(team)) }
}

fn revoke(admin: Staff<Text>, request: Request, id: Str) -> Response {
  database.write(request, admin, (_, tx) => {
    api_keys.revoke(edit tx, :team(team), id)
    audit.record(edit tx, "removed key {id}")
    http.empty(204)
  })
}
