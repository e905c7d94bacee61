// The accounts of the museum's staff. An admin makes them, and nobody signs up. An account can be
// disabled but never removed or renamed, since the records that it made carry its name.
import error
import json { Json }
import server/account
import server/http { Anyone, NoLimit, Request, Response, SignedIn }
import server/members { Member }
import server/verbs { Verbs }
import /src/roles { Admin }
import /src/state { database }

pub fn add_routes(edit router: http.Router<Text>) {
  router.write("POST /logout", log_out)
  router.read("GET /staff", list)

  // These hash a password, so they get a longer time limit.
  router.with(members.slow, group => {
    group.write("POST /login", log_in)
    group.write("PUT /me/password", change_password)
    group.write("POST /staff", add)
    group.write("PATCH /staff/:id", change)
  })
}

// server/members limits the rate of logins itself.
fn log_in(_: Anyone<NoLimit>, request: Request) -> Response {
  members.log_in_by_name(request, database)
}

fn log_out(caller: SignedIn<Text>, request: Request) -> Response {
  members.log_out(request, caller, database)
}

data Passwords is Json { old_password: account.Password, password: account.Password }

fn change_password(caller: SignedIn<Text>, request: Request, sent: Passwords) -> Response {
  members.new_password(request, caller, sent.old_password, sent.password, database, (_, member) => {
    http.json_of(200, show(member))
  })
}

table Role     | level: Int {
  photographer | roles.photographer
  curator      | roles.curator
  admin        | roles.admin
  owner        | roles.owner
}

data Account is Json { id: Text, name: Text, role: Role, disabled: Bool }
data Accounts is Json { staff: List<Account> }

fn show(member: Member) -> Account {
  role = Role.all.first_where(role => role.level == min(member.role, roles.owner))
    else panic("every account is given a role as it's made")
  Account { id: member.id, name: member.name, role, disabled: member.disabled }
}

fn list(_: Admin) -> Accounts {
  Accounts { staff: database.members().list().items.map(show) }
}

data NewAccount is Json { name: Text, password: Text, role: Role }

fn add(admin: Admin, request: Request, new: NewAccount) -> Response {
  password = members.hash_password(new.password, database)
  database.write(request, admin, (_, tx) => {
    id = members.add_account(edit tx, new.name, password, database).id
    members.set_role(edit tx, id, new.role.level, members.as_staff(admin), database)
    http.json_of(201, show(error.found(tx.members.get(id))))
  })
}

data Changes is Json { role: Role?, disabled: Bool?, password: Text? }

fn change(admin: Admin, request: Request, id: Str, changes: Changes) -> Response {
  password = if changes.password is some(text) {
    members.hash_password(text, database)
  } else {
    none
  }

  database.write(request, admin, (_, tx) => {
    permission = members.as_staff(admin)
    if password is some(hash) {
      members.set_password(edit tx, id, hash, permission, database)
    }

    if changes.disabled == true { members.disable(edit tx, id, permission, database) }
    if changes.disabled == false { members.enable(edit tx, id, permission, database) }

    // This comes last, since an admin can't change someone whom they've made their equal.
    if changes.role is some(role) {
      // An owner who stays one keeps their place above the earlier owners.
      member = error.found(tx.members.get(id))
      level = if show(member).role == role { member.role } else { role.level }
      members.set_role(edit tx, id, level, permission, database)
    }

    http.json_of(200, show(error.found(tx.members.get(id))))
  })
}
