// Each side has its own members, whose accounts never leave it. Its operator adds them. A name is
// never freed or changed, so a post's side and author always stand for the same person.
import error
import json { Json }
import settings
import server/account { Password }
import server/http { Anyone, NoLimit, Request, Response, SignedIn, Staff }
import server/members { Member }
import server/verbs { Verbs }
import ./state { database }

pub const first_operator_role = 1

// Adds the operator whom the settings name, unless that name is in use.
pub fn add_operator() {
  // Given a role above theirs, the library would warn that this operator's account doesn't work.
  named = database.members().by_name(settings.text("OPERATOR_NAME") else "")
  if named is some(member) and member.role >= first_operator_role and not member.disabled { return }

  role = next_operator_role(database.members().list().items)
  members.add_admin_from_env("OPERATOR_NAME", "OPERATOR_PASSWORD", database, role)
}

// An operator's role is their place in the order that they were added. `members.as_staff` covers
// only lower roles, so they can act on earlier operators, and not on themselves or later ones.
fn next_operator_role(everyone: [Member]) -> Int {
  claim result >= first_operator_role
  claim every member in everyone { member.role < result }

  var role = first_operator_role
  for member in everyone { role = max(role, member.role + 1) }
  role
}

pub fn add_routes(edit router: http.Router<Text>) {
  router.write("POST /logout", log_out)
  router.write("DELETE /members/:name", shut_out)

  // These hash a password, so they get a longer time limit.
  router.with(members.slow, group => {
    group.write("POST /login", log_in)
    group.write("POST /password", change_password)
    group.write("POST /members", add_member)
    group.write("PUT /members/:name/password", reset_password)
  })
}

// server/members limits this itself.
fn log_in(_: Anyone<NoLimit>, request: Request) -> Response {
  members.log_in_by_name(request, database)
}

fn log_out(caller: SignedIn<Text>, request: Request) -> Response {
  members.log_out(request, caller, database)
}

data PasswordChange is Json { password: Password, new_password: Password }

fn change_password(caller: SignedIn<Text>, request: Request, change: PasswordChange) -> Response {
  members.new_password(
    request,
    caller,
    change.password,
    change.new_password,
    database,
    (_, member) => member.to_response(),
  )
}

data NewMember is Json { name: Text, password: Text }

fn add_member(caller: Staff<Text>, request: Request, new: NewMember) -> Response {
  hash = members.hash_password(new.password, database)
  database.write(request, caller, (_, tx) => {
    added = members.add_account(edit tx, new.name, hash, database)

    // `by_name` doesn't find a name that looks like an address until someone vouches for it.
    if added.unconfirmed {
      members.confirm_address(edit tx, added.id, added.name, members.as_staff(caller), database)
    }

    member = tx.members.get(added.id) else panic("they were just added")
    member.to_response(201)
  })
}

data NewPassword is Json { password: Text }

// There's no mail at sea, so the operator replaces a forgotten password. That also lets back in a
// member who was shut out.
fn reset_password(caller: Staff<Text>, request: Request, name: Str, new: NewPassword) -> Response {
  hash = members.hash_password(new.password, database)
  database.write(request, caller, (_, tx) => {
    member = error.found(tx.members.by_name(name))
    members.set_password(edit tx, member.id, hash, members.as_staff(caller), database)
    members.enable(edit tx, member.id, members.as_staff(caller), database)
    http.empty(204)
  })
}

fn shut_out(caller: Staff<Text>, request: Request, name: Str) -> Response {
  database.write(request, caller, (_, tx) => {
    member = error.found(tx.members.by_name(name))
    if member.id == tx.user_id { fail error.forbidden("you can't shut yourself out") }
    members.disable(edit tx, member.id, members.as_staff(caller), database)
    http.empty(204)
  })
}
