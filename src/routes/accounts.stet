// Signing in. Nobody joins by themselves, since every coordinator sees every customer.
import error
import json { Json }
import server/account
import server/http { Anyone, NoLimit, Request, Response, SignedIn, Staff }
import server/members
import server/verbs { Verbs }
import ../state { database }

pub fn add_routes(edit router: http.Router<Text>) {
  router.write("POST /logout", log_out)
  router.read("GET /coordinators", list)
  router.write("DELETE /coordinators/:id", remove)

  // These hash a password, so they get a longer time limit.
  router.with(members.slow, group => {
    group.write("POST /login", log_in)
    group.write("POST /password", change_password)
    group.write("POST /coordinators", add)
  })
}

// server/members limits guessing itself.
fn log_in(_: Anyone<NoLimit>, request: Request) -> Response {
  members.log_in_by_name(request, database)
}

fn log_out(caller: SignedIn<Text>, request: Request) -> Response {
  members.log_out(request, caller, database)
}

data PasswordChange is Json { old_password: account.Password, new_password: account.Password }

fn change_password(caller: SignedIn<Text>, request: Request, change: PasswordChange) -> Response {
  members.new_password(
    request,
    caller,
    change.old_password,
    change.new_password,
    database,
    (_, member) => member.to_response(),
  )
}

data Coordinators is Json { coordinators: List<members.Member> }

fn list(_: Staff<Text>) -> Coordinators {
  Coordinators { coordinators: database.members().list().items }
}

data NewCoordinator is Json { name: Text, password: Text }

fn add(admin: Staff<Text>, request: Request, new: NewCoordinator) -> Response {
  hash = members.hash_password(new.password, database)
  database.write(request, admin, (_, tx) => {
    members.add_account(edit tx, new.name, hash, database).to_member().to_response(201)
  })
}

fn remove(admin: Staff<Text>, request: Request, id: Str) -> Response {
  database.write(request, admin, (_, tx) => {
    if id == tx.user_id {
      fail error.conflict("You can't remove yourself.", code: "own_account")
    }

    members.remove_account(edit tx, id, members.as_staff(admin), database)
    http.empty(204)
  })
}
