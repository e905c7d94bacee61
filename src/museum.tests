// Steps that the scenes share.
import json
import server/scenarios { Reply, TestClient, anonymous, as_user }
import ./main

pub fn with_server(scene: fn()) {
  scenarios.run(main.main, settings: ["ADMIN_NAME=root", "ADMIN_PASSWORD=root password"], scene)
}

pub fn log_in(name: Str) -> TestClient {
  as_user(name)
    .with_login(anonymous().post("/login", "name={name}&password={name}+password", :form))
}

pub fn post_taxon(curator: TestClient, rank: Str, name: Str, parent: Str? = none) -> Reply {
  taxon = json.object().put("rank", rank).put("name", name)
  curator.post("/taxa", (if parent is some(id) { taxon.put("parent", id) } else { taxon }).finish())
}

// Returns the new taxon's id.
pub fn add_taxon(curator: TestClient, rank: Str, name: Str, parent: Str? = none) -> Text {
  post_taxon(curator, rank, name, parent).text_at("id")
}
