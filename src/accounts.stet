// Signing up, logging in and out, changing a password, and giving roles.
import error
import json { Json }
import unicode
import server/account
import server/http { Anyone, NoLimit, Request, Response, SignedIn, Staff }
import server/members
import server/verbs { Verbs }
import ./access { Role }
import ./state { database }

pub fn add_routes(edit router: http.Router<Text>) {
  router.write("POST /logout", log_out)
  router.write("PUT /members/:id/role", set_role)

  // These hash a password, so they get a longer time limit.
  router.with(members.slow, group => {
    group.write("POST /join", join)
    group.write("POST /login", log_in)
    group.write("PUT /password", set_password)
  })
}

// server/members limits the rate of these two itself.
fn join(_: Anyone<NoLimit>, request: Request) -> Response {
  members.sign_up_by_name(request, database)
}

fn log_in(_: Anyone<NoLimit>, request: Request) -> Response {
  members.log_in_by_name(request, database)
}

fn log_out(caller: SignedIn<Text>, request: Request) -> Response {
  members.log_out(request, caller, database)
}

// server/members ends the caller's sessions, and adds a new one's "token" to the response.
fn set_password(caller: SignedIn<Text>, request: Request) -> Response {
  old_password = account.password_in(request, "old_password")
  new_password = account.password_in(request, "new_password")
  refuse_name_as_password(request, error.found(database.members().get(caller.id)).name)
  members.new_password(request, caller, old_password, new_password, database, (_, member) => {
    member.to_response()
  })
}

// The library only applies this rule when a member joins. A Password can't be compared, so the
// field is read again as text. That fails if it has a NUL, which no name has.
fn refuse_name_as_password(request: Request, name: Str) {
  typed = account.text_in(request, "new_password") catch error.Error { status: 400, .. } { return }
  if unicode.name_key(typed) == unicode.name_key(name) {
    fail error.bad_request("the password can't be your name", code: "bad_password")
  }
}

data NewRole is Json { role: Role }

// `as_staff` covers only members below the caller, so it takes a chief to dismiss a registrar.
fn set_role(registrar: Staff<Text>, request: Request, id: Str, new: NewRole) -> Response {
  database.write(request, registrar, (_, tx) => {
    members.set_role(edit tx, id, new.role.rank, members.as_staff(registrar), database)
    http.empty(204)
  })
}
