import random
import server/scenarios { anonymous, start }
import /src/actions { pick }
import /src/museum { add_taxon, decoded, hire, in_march, post_account, post_taxon, signed_in }

with scenarios

test "only an admin makes accounts, and only a curator classifies" {
  in_march(() => {
    (cat, pat) = (hire("cat", "curator"), hire("pat", "photographer"))
    expect post_account(cat, "eve", "admin").status() == 403
    expect post_account(anonymous(), "eve", "admin").status() == 401
    expect post_account(signed_in("root"), "cat", "admin").status() == 409
    expect post_taxon(pat, "genus", "Aus").status() == 403
    expect post_taxon(cat, "genus", "Aus").status() == 201
    expect signed_in("root").get("/staff").text_at("staff.2.role") == "photographer"
  })
}

test "a curator who is demoted or disabled loses their rights at once" {
  in_march(() => {
    root = signed_in("root")
    path = "/staff/{post_account(root, "cat", "curator").text_at("id")}"
    cat = signed_in("cat")
    expect root.patch(path, `{"role":"photographer"}`).status() == 200
    expect post_taxon(cat, "genus", "Aus").status() == 403
    expect root.patch(path, `{"role":"curator","disabled":true}`).status() == 200
    expect post_taxon(cat, "genus", "Aus").status() == 401
    expect root.patch(path, `{"disabled":false}`).status() == 200
    expect post_taxon(signed_in("cat"), "genus", "Aus").status() == 201
    expect root.patch("/staff/nobody", `{}`).status() == 404
  })
}

test "a password is changed by its owner, or reset by an admin" {
  in_march(() => {
    root = signed_in("root")
    path = "/staff/{post_account(root, "cat", "curator").text_at("id")}"
    passwords = `{"old_password":"cat password","password":"a better secret"}`
    expect signed_in("cat").put("/me/password", passwords).status() == 200
    expect anonymous().post("/login", "name=cat&password=cat+password", :form).status() == 401

    expect root.patch(path, `{"password":"cat password"}`).status() == 200
    cat = signed_in("cat")
    expect cat.post("/logout", "").status() == 204
    expect post_taxon(cat, "genus", "Aus").status() == 401
  })
}

test "the owner can disable an admin, who can't touch the owner or make another" {
  in_march(() => {
    root = signed_in("root")
    path = "/staff/{post_account(root, "ada", "admin").text_at("id")}"
    ada = signed_in("ada")
    owner = ada.get("/staff").text_at("staff.0.id")
    expect ada.patch("/staff/{owner}", `{"disabled":true}`).status() == 403
    expect post_account(ada, "eve", "owner").status() == 403
    expect root.patch(path, `{"disabled":true}`).status() == 200
    expect ada.get("/staff").status() == 401
  })
}

// Restarts the server as whoever runs it does to add an owner.
fn start_with_owner(name: Str) {
  start(["ADMIN_NAME={name}", "ADMIN_PASSWORD={name} password"])
}

test "an owner who's added at a restart shuts out the earlier ones, whose records keep their names" {
  in_march(() => {
    root = signed_in("root")
    aus = add_taxon(root, "genus", "Aus")
    expect post_account(root, "second", "owner").status() == 201
    start_with_owner("rescue")
    rescue = signed_in("rescue")
    staff = rescue.get("/staff")
    expect staff.int_at("staff.size") == 3
    for i in 0..3 { expect staff.text_at("staff.{i}.role") == "owner" }

    paths = List.filled_by(3, i => "/staff/{staff.text_at("staff.{i}.id")}")
    expect root.patch(paths[2], `{"disabled":true}`).status() == 403
    for path in paths[..2] {
      expect rescue.patch(path, `{"disabled":true}`).status() == 200
    }

    expect root.get("/staff").status() == 401

    start_with_owner("root")
    expect anonymous().post("/login", "name=root&password=root+password", :form).status() == 403
    expect anonymous().get("/taxa/{aus}").text_at("history.0.recorded.by") == "root"
  })
}

// `restart` counts the restarts up to the one that added an owner. It's 0 for everyone else, and
// once they've been demoted.
data Person { name: Text, role: Role, restart: Int = 0, is_disabled: Bool = false }

fn Person.may_change(self, other: Person) -> Bool {
  @role is :admin | :owner and (Int(@role), @restart) > (Int(other.role), other.restart)
}

// Sends one random change from `actor`, and returns what should have become of the account.
fn try_change(actor: Person, path: Str, target: Person, edit rng: random.Rng) -> Person {
  role = pick(edit rng, [Role.curator, :admin, :owner, :owner])
  (change, changed) = pick(edit rng, [
    ("\{\"disabled\":true}", Person { ..target, is_disabled: true }),
    ("\{\"disabled\":false}", Person { ..target, is_disabled: false }),
    ("\{\"password\":\"{target.name} password\"}", copy target),
    (
      "\{\"role\":\"{role.name}\"}",
      Person { ..target, role, restart: if role is :owner { target.restart } else { 0 } },
    ),
  ])

  is_allowed = actor.may_change(target) and Int(changed.role) <= Int(actor.role)
  expect signed_in(actor.name).patch(path, change).status() == if is_allowed { 200 } else { 403 }
  if is_allowed { changed } else { target }
}

fn everyone(owner: Str) -> List<Account> { decoded<Accounts>(signed_in(owner).get("/staff")).staff }

test "whatever staff do, none changes a higher account, and a new owner can shut them all out" (
  seed: u64,
) {
  set_time_limit(5m)
  in_march(() => {
    var rng = random.new(seed), people: List<Person> = [Person { name: "root", role: :owner }]
    var newest: Text = "root"
    for step in 1..=30 {
      (name, actor) = ("p{step}", pick(edit rng, people.filter(person => not person.is_disabled)))
      match rng.below(8) {
        0 => {
          start_with_owner(name)
          people.push(Person { name, role: :owner, restart: step })
          newest = name
        }
        1 => start_with_owner(pick(edit rng, people).name)  // A name that's in use gains nothing.
        2 | 3 => if actor.role is :admin | :owner {
          expect post_account(signed_in(actor.name), name, actor.role.name).status() == 201
          people.push(Person { name, role: actor.role })
        }
        else => {
          i = rng.below(people.size)
          people[i] = try_change(actor, "/staff/{everyone(newest)[i].id}", people[i], edit rng)
        }
      }

      expect everyone(newest).map(shown => (shown.name, shown.role, shown.disabled))
        == people.map(person => (person.name, person.role, person.is_disabled))
    }

    sessions = people.filter(person => not person.is_disabled).map(person => signed_in(person.name))
    start_with_owner("last")
    for shown in everyone("last")[..people.size] {
      expect signed_in("last").patch("/staff/{shown.id}", `{"disabled":true}`).status() == 200
    }

    for session in sessions { expect session.post("/logout", "").status() == 401 }
  })
}
