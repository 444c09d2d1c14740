// Steps that the scenes share. A scene runs the real server on a simulated network, disk and clock.
import json
import server/scenarios { Reply, TestClient, anonymous, as_user }
import ./main
import ./results { Status }

pub fn with_server(files: [(Str, [u8])] = [], scene: fn()) {
  scenarios.run(
    main.main,
    settings: ["VET_NAME=vet", "VET_PASSWORD=vet password"],
    files: files,
    scene,
  )
}

pub fn has_field(reply: Reply, name: Str) -> Bool { reply.body.contains("\"{name}\"") }

// Returns a refusal's status and code, and then its field if it has one.
pub fn refusal(reply: Reply) -> Text {
  reason = "{reply.status()} {reply.text_at("error")}"
  if has_field(reply, "field") { "{reason} {reply.text_at("field")}" } else { reason }
}

// Follows a list's cursors to its end, and returns one field of each item.
pub fn all_pages(reader: TestClient, path: Str, list: Str, field: Str) -> List<Text> {
  var found = List<Text>(), cursor = ""
  loop {
    page = reader.get("{path}?from={cursor.percent_encode()}")
    for i in 0..page.int_at("{list}.size") { found.push(page.text_at("{list}.{i}.{field}")) }
    cursor = json.parse(page.body).at("next").opt_text() else return found
  }
}

// ## People

// The path is /join or /login.
pub fn enter(path: Str, name: Str, password: Str) -> Reply {
  anonymous().post(path, json.object().put("name", name).put("password", password).finish())
}

pub fn sign_up(name: Str) -> TestClient {
  as_user(name).with_login(enter("/join", name, "{name} password"))
}

pub fn log_in(name: Str) -> TestClient {
  as_user(name).with_login(enter("/login", name, "{name} password"))
}

pub fn id_of(person: TestClient) -> Text { person.get("/me").text_at("id") }

pub fn give_role(giver: TestClient, person: TestClient, role: Str) -> Reply {
  giver.put("/people/{id_of(person)}/role", json.object().put("role", role).finish())
}

pub fn give_password(giver: TestClient, id: Str, password: Str) -> Reply {
  giver.put("/people/{id}/password", json.object().put("new_password", password).finish())
}

// Returns someone new who has this role.
pub fn admit(name: Str, role: Str) -> TestClient {
  person = sign_up(name)
  expect give_role(log_in("vet"), person, role).status() == 200
  person
}

// ## Settings

pub fn settings_body(
  dilution_limit: Int,
  rate: F64 = 0.01,
  pooled_ul: Int = 10,
  individual_ul: Int = 50,
  check_in: Bool? = none,
) -> Text {
  assay = json.object()
    .put("dilution_limit", dilution_limit)
    .put("pooled_draw_ul", pooled_ul)
    .put("individual_draw_ul", individual_ul)
  settings = json.object().put("expected_rate", rate).object("assay", assay)
  if check_in is some(is_on) { settings.put("check_in", is_on).finish() } else { settings.finish() }
}

// Sets up a lab whose pools are as large as its dilution limit, and returns the veterinarian.
pub fn open_lab(dilution_limit: Int, check_in: Bool? = none) -> TestClient {
  vet = log_in("vet")
  expect vet.put("/settings", settings_body(dilution_limit, check_in: check_in)).status() == 200
  vet
}

// ## Samples and tubes

pub data SentSample is json.Json { tag: Text, volume_ul: Int }

// The tags are separated by spaces.
pub fn register(rancher: TestClient, tags: Str, volume_ul: Int = 500) -> Reply {
  register_tags(rancher, tags.split(' ').list(), volume_ul)
}

pub fn register_tags(rancher: TestClient, tags: [Str], volume_ul: Int = 500) -> Reply {
  send_samples(rancher, tags.map(tag => SentSample { tag, volume_ul }))
}

pub fn send_samples(rancher: TestClient, samples: [SentSample]) -> Reply {
  rancher.post("/samples", json.object().put("samples", samples).finish())
}

pub fn statuses(rancher: TestClient) -> Text {
  listed = rancher.get("/animals")
  List
    .filled_by(Size(listed.int_at("animals.size")), i => {
      "{listed.text_at("animals.{i}.tag")}:{listed.text_at("animals.{i}.status")}"
    })
    .join(" ")
}

pub fn label_of(rancher: TestClient, tag: Str) -> Text {
  rancher.get("/animals/{tag}").text_at("label")
}

pub fn handwritten(label: Str) -> Text { label.lower_ascii().replace("0", "o").replace("1", "l") }

pub data Arrived is json.Json { label: Text, measured_ul: Int? = none }

pub fn send_arrivals(staff: TestClient, tubes: [Arrived]) -> Reply {
  staff.post("/arrivals", json.object().put("tubes", tubes).finish())
}

pub fn reject_tube(staff: TestClient, label: Str, reason: Str = "lost") -> Reply {
  staff.post("/tubes/{label}/reject", json.object().put("reason", reason).finish())
}

pub fn cancel_tube(rancher: TestClient, label: Str) -> Reply {
  rancher.post("/tubes/{label}/cancel", "")
}

// ## Jobs

pub fn first_job(technician: TestClient) -> Text { technician.get("/jobs").text_at("jobs.0.id") }

pub fn take_job(technician: TestClient, id: Str) -> Reply {
  technician.post("/jobs/{id}/claim", "")
}

pub fn send_result(technician: TestClient, id: Str, outcome: Str) -> Reply {
  technician.post("/jobs/{id}/result", json.object().put("outcome", outcome).finish())
}

// Gives each of these outcomes to the first job that's open by then.
pub fn run_jobs(technician: TestClient, outcomes: Str) {
  for outcome in outcomes.words() {
    id = first_job(technician)
    expect take_job(technician, id).status() == 200
    expect send_result(technician, id, outcome).status() == 200
  }
}

pub fn run_and_saved(vet: TestClient) -> (Int, Int) {
  summary = vet.get("/summary")
  (summary.int_at("tests_run"), summary.int_at("tests_saved"))
}

// ## A lab with one rancher and one technician

pub data Lab { vet: TestClient, ann: TestClient, tess: TestClient }

// It has no settings yet.
pub fn Lab.new() -> Lab {
  Lab { vet: log_in("vet"), ann: admit("ann", "rancher"), tess: admit("tess", "technician") }
}

// Its draws are those of the saved journals, which are twice those of `open_lab`.
pub fn Lab.set_up(self, limit: Int = 4, pooled_ul: Int = 20, check_in: Bool? = none) -> Reply {
  body = settings_body(limit, pooled_ul: pooled_ul, individual_ul: 100, check_in: check_in)
  @vet.put("/settings", body)
}

// A pool has four samples, and Ann has registered these.
pub fn lab_with(tags: Str, volume_ul: Int = 500, check_in: Bool = true) -> Lab {
  lab = Lab()
  expect lab.set_up(check_in: check_in).int_at("pool_size") == 4
  expect register(lab.ann, tags, volume_ul).status() == 201
  lab
}

pub fn pool_of_four() -> Lab { lab_with("A1 A2 A3 A4", check_in: false) }

// A3 and A4 have tested positive together, and A3 negative alone, so A4 is the likeliest carrier.
pub fn lab_with_broken_tube() -> Lab {
  lab = pool_of_four()
  run_jobs(lab.tess, "positive negative positive negative")
  expect lab.reject("A4").status() == 200
  lab
}

pub fn Lab.label(self, tag: Str) -> Text { label_of(@ann, tag) }

pub fn Lab.tube(self, tag: Str) -> Reply { @tess.get("/tubes/{@label(tag)}") }

pub fn Lab.expected_labels(self) -> List<Text> { all_pages(@tess, "/tubes", "tubes", "label") }

// Checks in Ann's samples, whose tags are separated by spaces.
pub fn Lab.arrive(self, tags: Str, measured_ul: Int? = none) -> Reply {
  send_arrivals(@tess, tags.words().map(tag => Arrived { label: @label(tag), measured_ul }))
}

pub fn Lab.reject(self, tag: Str, reason: Str = "damaged") -> Reply {
  reject_tube(@tess, @label(tag), reason)
}

pub data ListedJob is json.Json { samples: List<Text>, draw_ul: Int, is_repeat: Bool }
data ListedJobs is json.Json { jobs: List<ListedJob> }

pub fn Lab.open_jobs(self) -> List<ListedJob> {
  json.decode<ListedJobs>(@tess.get("/jobs").body).jobs
}

pub fn Lab.job_of(self, tags: Str, draw_ul: Int) -> ListedJob {
  ListedJob { samples: tags.words().map(tag => @label(tag)), draw_ul, is_repeat: false }
}

// Lists the summary's counts that aren't 0, and then the tests that were run and saved.
pub fn Lab.totals(self) -> Text {
  summary = @vet.get("/summary")
  counts = Status.all
    .map(status => "{summary.int_at("samples.{status.name}")} {status.name}")
    .filter(count => not count.starts_with("0"))
  "{counts.join(", ")}; {summary.int_at("tests_run")} run, {summary.int_at("tests_saved")} saved"
}
