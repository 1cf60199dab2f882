// Writers and their sessions. The manager adds each writer, since any member can spend the
// allowance.
import json { Json }
import server/account
import server/http { Anyone, NoLimit, Request, Response, SignedIn, Staff }
import server/members
import server/verbs { Verbs }
import ./state { database }

pub fn add_routes(edit router: http.Router<Text>) {
  router.write("POST /logout", log_out)
  router.read("GET /members", list_members)
  router.write("DELETE /members/:id", remove_writer)

  // These hash a password, so they get a longer time limit.
  router.with(members.slow, group => {
    group.write("POST /login", log_in)
    group.write("POST /password", change_password)
    group.write("POST /members", add_writer)
  })
}

// server/members limits the rate of logins itself.
fn log_in(_: Anyone<NoLimit>, request: Request) -> Response {
  members.log_in_by_name(request, database)
}

fn log_out(caller: SignedIn<Text>, request: Request) -> Response {
  members.log_out(request, caller, database)
}

data PasswordChange is Json { old_password: account.Password, new_password: account.Password }

// This ends the caller's sessions, and responds with a new token.
fn change_password(caller: SignedIn<Text>, request: Request, change: PasswordChange) -> Response {
  PasswordChange { old_password, new_password } = change
  members.new_password(request, caller, old_password, new_password, database, (_, member) => {
    member.to_response()
  })
}

data NewWriter is Json { name: Text, password: Text }

fn add_writer(manager: Staff<Text>, request: Request, writer: NewWriter) -> Response {
  hash = members.hash_password(writer.password, database)
  database.write(request, manager, (_, tx) => {
    members.add_account(edit tx, writer.name, hash, database).to_member().to_response(201)
  })
}

data MemberList is Json { members: List<members.Member> }

fn list_members(_: Staff<Text>) -> MemberList {
  MemberList { members: database.members().list().items }
}

// Their orders stay, since the whole team paid for them.
fn remove_writer(manager: Staff<Text>, request: Request, id: Str) -> Response {
  database.write(request, manager, (_, tx) => {
    members.remove_account(edit tx, id, members.as_staff(manager), database)
    http.empty(204)
  })
}
