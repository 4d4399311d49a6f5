// What the scenes share: ways to sign in, requests to send, and tenants to start from.
import json
import server/scenarios { Reply, TestClient, anonymous, as_user }

pub fn sign_up(name: Str) -> TestClient {
  as_user(name).with_login(anonymous().post("/join", "name={name}&password={name}+password", :form))
}

pub fn send_login(name: Str, password: Str) -> Reply {
  anonymous().post("/login", json.object().put("name", name).put("password", password).finish())
}

// Returns another session of a tenant who came from `sign_up`.
pub fn log_in(name: Str) -> TestClient {
  as_user(name).with_login(send_login(name, "{name} password"))
}

pub fn change_password(client: TestClient, from: Str, to: Str) -> Reply {
  client.post("/password", json.object().put("password", from).put("new_password", to).finish())
}

// Returns a gateway that has a new key of the tenant's, and that key's id.
pub fn add_gateway(tenant: TestClient, name: Str) -> (TestClient, Text) {
  created = tenant.post("/keys", json.object().put("label", name).finish())
  gateway = as_user(name).with_header("authorization", "Bearer {created.text_at("key")}")
  (gateway, created.text_at("id"))
}

pub fn put_rule(client: TestClient, name: Str, rank: Int, pattern: Str, template: Str) -> Reply {
  body = json.object().put("rank", rank).put("pattern", pattern).put("template", template)
  client.put("/rules/{name}", body.finish())
}

pub fn put_vocabulary(client: TestClient, name: Str, terms: Str) -> Reply {
  client.put("/vocabularies/{name}", "\{\"terms\":{terms}}")
}

pub fn put_prefix(client: TestClient, prefix: Str) -> Reply {
  client.put("/settings", json.object().put("prefix", prefix).finish())
}

pub fn revision_of(client: TestClient) -> Int { client.get("/vocabularies").int_at("revision") }

pub fn submit(client: TestClient, labels: List<Text>) -> Reply {
  client.post("/batches", json.object().put("labels", labels).finish())
}

pub fn submit_numbered(client: TestClient, i: Int) -> Reply {
  submit(client, ["shared", "first {i}", "second {i}"])
}

// Returns the label's identifier, or the reason why it has none.
pub fn answer_for(client: TestClient, label: Str) -> Text {
  reply = submit(client, [Text(label)])
  reply.text_at(
    if reply.contains(`"reason"`) { "results.0.reason" } else { "results.0.identifier" }
  )
}

pub fn forget(client: TestClient, labels: List<Text>) -> Reply {
  client.post("/labels/forget", json.object().put("labels", labels).finish())
}

// With only three values, generated steps often use the same one.
pub type Few = Int where 0 <= it <= 2

// What a tenant starts with. A vocabulary is a name and its terms, and a rule is a name, a pattern
// and a template.
pub data Setup { vocabularies: List<(Text, Text)> = [], rules: List<(Text, Text, Text)> }

pub const vav_rule = Setup { rules: [("vav", `vav {n:number} {p}`, `vav{n}/{p}`)] }

pub const sat_and_vav_rules = Setup {
  rules: [
    ("sat", `ahu {n:number} sat`, `site/ahu{n}/supply_air/temp`),
    ("vav", `vav {n:number} {p}`, `site/vav{n}/{p}`),
  ],
}

pub const three_segment_rule = Setup {
  vocabularies: [("point", `{"supply_air/temp":["SAT"],"co2":["CO2"]}`)],
  rules: [("main", `ahu {n:number} {p:@point}`, `ahu{n}/{p}`)],
}

pub const equip_terms = `{"ahu":["AHU","air handler"],"vav":["VAV"]}`

pub const point_terms = `{"supply_air/temp":["SAT","supply air temp","SupAirT"],`
  + `"supply_air/temp/setpoint":["SAT SP"],"zone/co2":["CO2"]}`

pub const two_vocabulary_rule = Setup {
  vocabularies: [("equip", equip_terms), ("point", point_terms)],
  rules: [("main", `{e:@equip} {n:number} {p:@point} *`, `site/{e}{n}/{p}`)],
}

// Each vocabulary and each rule raises the new tenant's revision by one. The rules have rank 10.
pub fn sign_up_with(name: Str, setup: Setup) -> TestClient {
  tenant = sign_up(name)
  for (vocabulary, terms) in setup.vocabularies {
    expect put_vocabulary(tenant, vocabulary, terms).status() == 201
  }

  for (rule, pattern, template) in setup.rules {
    expect put_rule(tenant, rule, 10, pattern, template).status() == 201
  }

  tenant
}
