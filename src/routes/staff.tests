import server/scenarios { anonymous, start }
import /src/museum { add_taxon, hire, signed_in, post_account, post_taxon, with_server }

with scenarios

test "only an admin makes accounts, and only a curator classifies" {
  with_server(() => {
    (cat, pat) = (hire("cat", "curator"), hire("pat", "photographer"))
    expect post_account(cat, "eve", "admin").status() == 403
    expect post_account(anonymous(), "eve", "admin").status() == 401
    expect post_account(signed_in("root"), "cat", "admin").status() == 409
    expect post_taxon(pat, "genus", "Aus").status() == 403
    expect post_taxon(cat, "genus", "Aus").status() == 201
    expect signed_in("root").get("/staff").text_at("staff.2.role") == "photographer"
  })
}

test "a curator who is demoted or disabled loses their rights at once" {
  with_server(() => {
    root = signed_in("root")
    path = "/staff/{post_account(root, "cat", "curator").text_at("id")}"
    cat = signed_in("cat")
    expect root.patch(path, `{"role":"photographer"}`).status() == 200
    expect post_taxon(cat, "genus", "Aus").status() == 403
    expect root.patch(path, `{"role":"curator","disabled":true}`).status() == 200
    expect post_taxon(cat, "genus", "Aus").status() == 401
    expect root.patch(path, `{"disabled":false}`).status() == 200
    expect post_taxon(signed_in("cat"), "genus", "Aus").status() == 201
    expect root.patch("/staff/nobody", `{}`).status() == 404
  })
}

test "a password is changed by its owner, or reset by an admin" {
  with_server(() => {
    root = signed_in("root")
    path = "/staff/{post_account(root, "cat", "curator").text_at("id")}"
    passwords = `{"old_password":"cat password","password":"a better secret"}`
    expect signed_in("cat").put("/me/password", passwords).status() == 200
    expect anonymous().post("/login", "name=cat&password=cat+password", :form).status() == 401

    expect root.patch(path, `{"password":"cat password"}`).status() == 200
    cat = signed_in("cat")
    expect cat.post("/logout", "").status() == 204
    expect post_taxon(cat, "genus", "Aus").status() == 401
  })
}

test "the owner can disable an admin, who can't touch the owner or make another" {
  with_server(() => {
    root = signed_in("root")
    path = "/staff/{post_account(root, "ada", "admin").text_at("id")}"
    ada = signed_in("ada")
    owner = ada.get("/staff").text_at("staff.0.id")
    expect ada.patch("/staff/{owner}", `{"disabled":true}`).status() == 403
    expect post_account(ada, "eve", "owner").status() == 403
    expect root.patch(path, `{"disabled":true}`).status() == 200
    expect ada.get("/staff").status() == 401
  })
}

// Restarts the server as whoever runs it does to add an owner.
fn start_with_owner(name: Str) {
  start(["ADMIN_NAME={name}", "ADMIN_PASSWORD={name} password"])
}

test "an owner who's added at a restart shuts out the earlier ones, whose records keep their names" {
  with_server(() => {
    root = signed_in("root")
    aus = add_taxon(root, "genus", "Aus")
    expect post_account(root, "second", "owner").status() == 201
    start_with_owner("rescue")
    rescue = signed_in("rescue")
    staff = rescue.get("/staff")
    expect staff.int_at("staff.size") == 3
    for i in 0..3 { expect staff.text_at("staff.{i}.role") == "owner" }

    paths = List.filled_by(3, i => "/staff/{staff.text_at("staff.{i}.id")}")
    expect root.patch(paths[2], `{"disabled":true}`).status() == 403
    for path in paths[..2] {
      expect rescue.patch(path, `{"disabled":true}`).status() == 200
    }

    expect root.get("/staff").status() == 401

    start_with_owner("root")
    expect anonymous().post("/login", "name=root&password=root+password", :form).status() == 403
    expect anonymous().get("/taxa/{aus}").text_at("history.0.recorded.by") == "root"
  })
}
