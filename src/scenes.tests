// Steps that the scenes share. A scene runs the real server on a simulated network, disk and clock.
import json
import unicode
import server/scenarios { Reply, TestClient, anonymous, as_user }
import ./main

pub fn with_server(files: [(Str, [u8])] = [], scene: fn()) {
  scenarios.run(
    main.main,
    settings: ["VET_NAME=vet", "VET_PASSWORD=vet password"],
    files: files,
    scene,
  )
}

// The path is /join or /login.
pub fn enter(path: Str, name: Str, password: Str) -> Reply {
  anonymous().post(path, json.object().put("name", name).put("password", password).finish())
}

pub fn sign_up(name: Str) -> TestClient {
  as_user(name).with_login(enter("/join", name, "{name} password"))
}

pub fn log_in(name: Str) -> TestClient {
  as_user(name).with_login(enter("/login", name, "{name} password"))
}

pub fn id_of(person: TestClient) -> Text { person.get("/me").text_at("id") }

pub fn give_role(giver: TestClient, person: TestClient, role: Str) -> Reply {
  giver.put("/people/{id_of(person)}/role", json.object().put("role", role).finish())
}

pub fn give_password(giver: TestClient, id: Str, password: Str) -> Reply {
  giver.put("/people/{id}/password", json.object().put("new_password", password).finish())
}

// Returns someone new who has this role.
pub fn admit(name: Str, role: Str) -> TestClient {
  person = sign_up(name)
  expect give_role(log_in("vet"), person, role).status() == 200
  person
}

pub fn settings_body(
  dilution_limit: Int,
  rate: F64 = 0.01,
  individual_ul: Int = 50,
  check_in: Bool? = none,
) -> Text {
  assay = json.object()
    .put("dilution_limit", dilution_limit)
    .put("pooled_draw_ul", 10)
    .put("individual_draw_ul", individual_ul)
  settings = json.object().put("expected_rate", rate).object("assay", assay)
  if check_in is some(is_on) { settings.put("check_in", is_on).finish() } else { settings.finish() }
}

// Sets up a lab whose pools are as large as its dilution limit, and returns the veterinarian.
pub fn open_lab(dilution_limit: Int, check_in: Bool? = none) -> TestClient {
  vet = log_in("vet")
  expect vet.put("/settings", settings_body(dilution_limit, check_in: check_in)).status() == 200
  vet
}

pub data NewSample is json.Json { tag: Text, volume_ul: Int }

// The tags are separated by spaces.
pub fn register(rancher: TestClient, tags: Str, volume_ul: Int = 500) -> Reply {
  register_tags(rancher, tags.split(' ').list(), volume_ul)
}

pub fn register_tags(rancher: TestClient, tags: [Str], volume_ul: Int = 500) -> Reply {
  send_samples(rancher, tags.map(tag => NewSample { tag, volume_ul }))
}

pub fn send_samples(rancher: TestClient, samples: [NewSample]) -> Reply {
  rancher.post("/samples", json.object().put("samples", samples).finish())
}

pub fn statuses(rancher: TestClient) -> Text {
  listed = rancher.get("/animals")
  List
    .filled_by(Size(listed.int_at("animals.size")), i => {
      "{listed.text_at("animals.{i}.tag")}:{listed.text_at("animals.{i}.status")}"
    })
    .join(" ")
}

// Follows a list's cursors to its end, and returns one field of each item.
pub fn all_pages(reader: TestClient, path: Str, list: Str, field: Str) -> List<Text> {
  var found = List<Text>(), cursor = ""
  loop {
    page = reader.get("{path}?from={cursor.percent_encode()}")
    for i in 0..page.int_at("{list}.size") { found.push(page.text_at("{list}.{i}.{field}")) }
    cursor = json.parse(page.body).at("next").opt_text() else return found
  }
}

pub data Arrived is json.Json { label: Text, measured_ul: Int? = none }

pub fn send_arrivals(staff: TestClient, tubes: [Arrived]) -> Reply {
  staff.post("/arrivals", json.object().put("tubes", tubes).finish())
}

pub fn reject_tube(staff: TestClient, label: Str, reason: Str = "lost") -> Reply {
  staff.post("/tubes/{label}/reject", json.object().put("reason", reason).finish())
}

pub fn cancel_tube(rancher: TestClient, label: Str) -> Reply {
  rancher.post("/tubes/{label}/cancel", "")
}

pub fn first_job(technician: TestClient) -> Text { technician.get("/jobs").text_at("jobs.0.id") }

pub fn take_job(technician: TestClient, id: Str) -> Reply {
  technician.post("/jobs/{id}/claim", "")
}

pub fn send_result(technician: TestClient, id: Str, outcome: Str) -> Reply {
  technician.post("/jobs/{id}/result", json.object().put("outcome", outcome).finish())
}

// Gives each of these outcomes to the first job that's open by then.
pub fn run_jobs(technician: TestClient, outcomes: Str) {
  for outcome in outcomes.words() {
    id = first_job(technician)
    expect take_job(technician, id).status() == 200
    expect send_result(technician, id, outcome).status() == 200
  }
}

pub fn chars_with(property: Str) -> List<Char> {
  ranges = unicode.property_ranges(property) else panic("Unicode has this property")
  var chars = List<Char>()
  for i in 0..ranges.size by 2 {
    for code in ranges[i]..=ranges[i + 1] {
      chars.push(Char.of(u32(code)) else panic("it isn't a surrogate"))
    }
  }

  chars
}
