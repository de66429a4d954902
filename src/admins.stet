// Admins, who are added only by starting the server with a new ADMIN_NAME.
import json { Json }
import unicode
import server/http { Staff }
import server/verbs { Verbs }
import ./accounts { admin_role }
import ./state { database }

pub fn add_routes(edit router: http.Router<Text>) { router.read("GET /admins", list) }

data Admin is Json { id: Text, name: Text }
data Admins is Json { admins: List<Admin> }

fn list(_: Staff<Text>) -> Admins {
  admins = database.members().list().items.filter(member => member.role >= admin_role)
  by_name = admins.sorted_by(member => unicode.name_key(member.name))
  Admins { admins: by_name.map(member => Admin { id: member.id, name: member.name }) }
}
