// Nurses' accounts. Nobody can sign up by themselves, so every member may work with the queue.
import error
import json { Json }
import server/account
import server/http { Anyone, NoLimit, Request, Response, SignedIn, Staff }
import server/members { Member }
import server/verbs { Verbs }
import ./state { database }

// The first admin's role. A later one's is higher (see admins.stet).
pub const admin_role = 1

pub fn is_admin(member: Member) -> Bool { member.role >= admin_role }

pub fn add_routes(edit router: http.Router<Text>) {
  router.write("POST /logout", log_out)
  router.read("GET /nurses", list_nurses)
  router.write("DELETE /nurses/:id", remove_nurse)

  // These hash a password, so they get a longer time limit.
  router.with(members.slow, group => {
    group.write("POST /login", log_in)
    group.write("POST /password", change_password)
    group.write("POST /nurses", add_nurse)
  })
}

// server/members limits the rate of logins itself.
fn log_in(_: Anyone<NoLimit>, request: Request) -> Response {
  login = members.login_in(request, "name")
  members.log_in(request, login, database, (_, member) => { signed_in_as(member) })
}

// A client is told the same role for every admin.
fn signed_in_as(member: Member) -> Response {
  Member { ..member, role: min(member.role, admin_role) }.to_response()
}

fn log_out(caller: SignedIn<Text>, request: Request) -> Response {
  members.log_out(request, caller, database)
}

data PasswordChange is Json { password: account.Password, new_password: account.Password }

fn change_password(caller: SignedIn<Text>, request: Request, change: PasswordChange) -> Response {
  members.new_password(
    request,
    caller,
    change.password,
    change.new_password,
    database,
    (_, member) => { signed_in_as(member) },
  )
}

data NewNurse is Json { name: Text, password: Text }
data Nurse is Json { id: Text, name: Text }
data Nurses is Json { nurses: List<Nurse> }

fn add_nurse(admin: Staff<Text>, request: Request, new: NewNurse) -> Response {
  password = members.hash_password(new.password, database)
  database.write(request, admin, (_, tx) => {
    member = members.add_account(edit tx, new.name, password, database)
    http.json_of(201, Nurse { id: member.id, name: member.name })
  })
}

fn list_nurses(_: Staff<Text>) -> Nurses {
  nurses = database.members().list().items.filter(member => not is_admin(member))
  Nurses { nurses: nurses.map(member => Nurse { id: member.id, name: member.name }) }
}

fn remove_nurse(admin: Staff<Text>, request: Request, id: Str) -> Response {
  database.write(request, admin, (_, tx) => {
    claim if succeeds {
      (old tx).members.get(id) is some(member) and member.role < admin_role
    }

    if is_admin(error.found(tx.members.get(id))) { fail error.forbidden(code: "outranked") }
    members.remove_account(edit tx, id, members.as_staff(admin), database)
    http.empty(204)
  })
}
