// Admins, who are added only by starting the server with a new ADMIN_NAME.
//
// Each gets a higher role than those before them, and `members.as_staff` lets them remove only a
// lower one. Earlier releases gave every admin the same role, so none of those outranks another.
import error
import json { Json }
import settings
import system
import unicode
import server/http { Request, Response, Staff }
import server/members { Member, NewMember }
import server/saved_state { Draft }
import server/verbs { Verbs }
import ./accounts { admin_role, is_admin }
import ./state { database, State }

pub fn add_routes(edit router: http.Router<Text>) {
  router.read("GET /admins", list)
  router.write("DELETE /admins/:id", remove)
}

pub fn add_from_env() {
  claim before members.add_admin_from_env_with(_, _, _, given, _) {
    last members.Members.list(_, "", system.no_limit) returned everyone
      and every member in everyone.items { given > member.role }
  }

  // The library would warn of this admin, since their role is below the next one.
  if settings.text("ADMIN_NAME") is some(name) and names_an_admin(name) {
    Log.line("app: the admin is already there, and keeps their password")
    return
  }

  role = next_role(database.members().list().items)
  members.add_admin_from_env_with("ADMIN_NAME", "ADMIN_PASSWORD", database, role, check_not_removed)
}

fn names_an_admin(name: Str) -> Bool {
  database.members().by_name(name) is some(member) and is_admin(member)
}

// The library takes each name only once, but there it ignores only ASCII's case. A login ignores
// more, though less than `unicode.name_key` does, so this goes by the lookup that a login uses. If
// it fails, the library logs a warning and adds nobody.
fn check_not_removed(edit draft: Draft<State>, added: NewMember) {
  removed_names = draft.state.removed_admins.all().values()
  if removed_names.any(name => draft.tx.members.by_name(name)?.id == added.id) {
    fail error.conflict(
      "no working admin has the admin's name, but a removed one did. Give a new name"
    )
  }
}

fn next_role(everyone: [Member]) -> Int {
  claim every member in everyone { result > member.role }

  if everyone.map(member => member.role).max() is some(highest) { highest + 1 } else { admin_role }
}

data Admin is Json { id: Text, name: Text }
data Admins is Json { admins: List<Admin> }

fn list(_: Staff<Text>) -> Admins {
  admins = database.members().list().items.filter(member => is_admin(member))
  by_name = admins.sorted_by(member => unicode.name_key(member.name))
  Admins { admins: by_name.map(member => Admin { id: member.id, name: member.name }) }
}

fn remove(admin: Staff<Text>, request: Request, id: Str) -> Response {
  database.write(request, admin, (state, tx) => {
    claim if succeeds {
      (old tx).members.get(id) is some(member)
        and member.role >= admin_role
        and state.removed_admins.row(id) == member.name
    }

    leaver = error.found(tx.members.get(id))
    if not is_admin(leaver) { fail error.not_found() }
    members.remove_account(edit tx, id, members.as_staff(admin), database)
    state.removed_admins.insert(id, leaver.name)
    http.empty(204)
  })
}
