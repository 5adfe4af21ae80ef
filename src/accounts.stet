// Operators' accounts. Nobody joins by themselves: an admin comes from the settings, and adds and
// removes the other operators.
import json { Json }
import server/account
import server/http { Anyone, NoLimit, Request, Response, SignedIn, Staff }
import server/members
import server/verbs { Verbs }
import ./audit
import ./state { database }

pub const admin_role = 1  // The first admin has this, and any higher role is an admin's too.

// An admin can remove only those of a lower role, so each new one outranks everyone before them.
pub fn add_admin_from_settings() {
  highest = database.members().list().items.map(member => member.role).max() else 0
  members.add_admin_from_env("ADMIN_NAME", "ADMIN_PASSWORD", database, highest + 1)
}

pub fn add_routes(edit router: http.Router<Text>) {
  router.write("POST /logout", log_out)
  router.read("GET /operators", list_operators)
  router.write("DELETE /operators/:id", remove_operator)

  // These hash a password, so they get a longer time limit.
  router.with(members.slow, group => {
    group.write("POST /login", log_in)
    group.write("PUT /password", change_password)
    group.write("POST /operators", add_operator)
  })
}

// server/members limits the rate of logins itself.
fn log_in(_: Anyone<NoLimit>, request: Request) -> Response {
  members.log_in_by_name(request, database)
}

fn log_out(caller: SignedIn<Text>, request: Request) -> Response {
  response = members.log_out(request, caller, database)
  audit.record_done(caller.id, "logged out")
  response
}

data PasswordChange is Json { password: account.Password, new_password: account.Password }

fn change_password(caller: SignedIn<Text>, request: Request, change: PasswordChange) -> Response {
  audit.recording_refusal(caller.id, "PUT /password", () => {
    members.new_password(
      request,
      caller,
      change.password,
      change.new_password,
      database,
      (draft, member) => {
        audit.record(edit draft.tx, "changed the password of {operator(member)}")
        member.to_response()
      },
    )
  })
}

data Operators is Json { operators: List<members.Member> }

fn list_operators(_: Staff<Text>) -> Operators {
  Operators { operators: database.members().list().items }
}

data NewOperator is Json { name: Text, password: Text }

fn add_operator(admin: Staff<Text>, request: Request, new: NewOperator) -> Response {
  hash = members.hash_password(new.password, database)
  database.write(request, admin, (_, tx) => {
    member = members.add_account(edit tx, new.name, hash, database).to_member()
    audit.record(edit tx, "added {operator(member)}")
    member.to_response(201)
  })
}

fn remove_operator(admin: Staff<Text>, request: Request, id: Str) -> Response {
  database.write(request, admin, (_, tx) => {
    member = tx.members.get(id)
    members.remove_account(edit tx, id, members.as_staff(admin), database)
    audit.record(edit tx, "removed {operator(member else panic("it was there to remove"))}")
    http.empty(204)
  })
}

fn operator(member: members.Member) -> LogLine { "operator {member.id} named {member.name}" }
