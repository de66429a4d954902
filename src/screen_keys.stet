// The keys that waiting-room screens sign in with. They belong to the clinic, so they outlast the
// admin who made them, and work only on routes that take the kind "team_key".
import json { Json }
import server/account
import server/api_keys
import server/http { Request, Response, Staff }
import server/members
import server/verbs { Verbs }
import ./state { database }

const team = "screens"

pub fn add_routes(edit router: http.Router<Text>) {
  router.with(members.slow, group => group.write("POST /screen-keys", create))
  router.read("GET /screen-keys", list)
  router.write("DELETE /screen-keys/:id", revoke)
}

// A key outlasts the session that made it, so a stolen session isn't enough to make one.
data NewKey is Json { label: Text, password: account.Password }

fn create(admin: Staff<Text>, request: Request, new: NewKey) -> Response {
  api_keys.create(
    request,
    http.caller_of_staff(admin),
    new.password,
    new.label,
    database,
    password_grace: 0s,
    rights: :team(team),
    prefix: "screen_",
    respond: (_, _, key) => http.json_of(201, key),
  )
}

data KeyList is Json { keys: List<api_keys.Key> }

fn list(_: Staff<Text>) -> KeyList {
  KeyList { keys: api_keys.list(database.members(), :team(team)) }
}

fn revoke(admin: Staff<Text>, request: Request, id: Str) -> Response {
  database.write(request, admin, (_, tx) => {
    api_keys.revoke(edit tx, :team(team), id)
    http.empty(204)
  })
}
