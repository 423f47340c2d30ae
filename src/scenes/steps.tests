// What the scenes share: the server on a simulated network, disk and clock, and what people do
// with it.
import json
import server/scenarios { Reply, TestClient, anonymous, as_user }
import /src/deviation { Deviation }
import /src/grid { Point }
import /src/main
import /src/role { AirlineCode, Employer, Role }
import /src/samples { eastbound, fix, point, second, straying }
import /src/track { Fix }

pub fn with_server(scene: fn()) {
  settings: List<Text> = ["ADMIN_NAME=admin", "ADMIN_PASSWORD=admin secret phrase"]
  scenarios.run(main.main, settings: settings, scene)
}

// Replies

// The id of what a request has just created.
pub fn id_of(created: Reply) -> Text {
  expect created.status() == 201
  created.text_at("id")
}

pub fn expect_refusal(reply: Reply, status: Int, code: Str) {
  expect reply.status() == status and reply.text_at("error") == code
}

// The ids in a list, which for cases are their flights'. It has to fit on one page, unless the
// scene says what to do between pages, and then the path needs a query.
pub fn listed(reader: TestClient, path: Str, between_pages: fn() = expect_last_page) -> List<Text> {
  field = if path.starts_with("/cases") { "flight_id" } else { "id" }
  var found = List<Text>(), page = reader.get(path)
  loop {
    for i in 0..page.int_at("items.size") { found.push(page.text_at("items.{i}.{field}")) }
    if page.json_at("next") == "null" { return found }
    between_pages()
    page = reader.get("{path}&from={page.text_at("next")}")
  }
}

pub fn expect_last_page() { panic("the list should fit on one page") }

// People

pub data Person { id: Text, client: TestClient }

fn enter(path: Str, name: Str) -> Person {
  reply = anonymous().post(path, "name={name}&password={name}+secret+phrase", :form)
  Person { id: reply.text_at("id"), client: as_user(name).with_login(reply) }
}

pub fn sign_up(name: Str) -> Person { enter("/join", name) }

pub fn log_in(name: Str) -> TestClient { enter("/login", name).client }

pub fn member_id(name: Str) -> Text { enter("/login", name).id }

// Signs someone up, and has the admin give them a role.
pub fn hire(name: Str, role: Role) -> TestClient {
  person = sign_up(name)
  expect log_in("admin").put("/roles/{person.id}", json.encode(role)).status() == 200
  person.client
}

pub fn airline(code: AirlineCode) -> Role { :airline(Employer { airline: code }) }

pub data Parties { officer: TestClient, pilot: TestClient, tower: TestClient, panel: TestClient }

pub fn hire_parties() -> Parties { parties_with(hire("officer", :officer)) }

// Hires everyone else that a case needs.
pub fn parties_with(officer: TestClient) -> Parties {
  Parties {
    officer,
    pilot: hire("pilot", airline("ABC")),
    tower: hire("tower", :air_traffic),
    panel: hire("panel", :panel),
  }
}

// Flights

pub fn add_corridor(officer: TestClient) -> Text {
  officer.post("/corridors", json.encode(eastbound())).text_at("id")
}

// The airline is the callsign's first three letters.
pub fn add_flight(officer: TestClient, callsign: Str, fixes: List<Fix>) -> Reply {
  body = json.object()
    .put("callsign", callsign)
    .put("airline", callsign[..3])
    .put("corridor_id", add_corridor(officer))
    .put("track", fixes)
    .finish()
  officer.post("/flights", body)
}

// Records ABC1 with the track `straying`, and returns its id.
pub fn add_straying(officer: TestClient) -> Text { id_of(add_flight(officer, "ABC1", straying())) }

// Two departures in quick succession. Only the second strays, over the house, at second 160.
pub data Pair { officer: TestClient, clear: Text, strayed: Text }

pub const house = point(4000, 2000)
pub const clear_track: List<Fix> = [fix(0, 3000, 0, 1000), fix(10, 4000, 0, 1000)]
pub const strayed_track: List<Fix> = [fix(150, 3000, 0, 1000), fix(160, 4000, 2000, 1000)]

pub fn add_pair() -> Pair {
  officer = hire("officer", :officer)
  clear = id_of(add_flight(officer, "ABC1", clear_track))
  Pair { officer, clear, strayed: id_of(add_flight(officer, "ABC2", strayed_track)) }
}

// Complaints

// A field that isn't given isn't sent.
pub fn complain(
  resident: TestClient,
  at: Moment,
  place: Point = house,
  give_or_take_s: Int? = none,
  description: Str? = none,
) -> Reply {
  var body = json.object().put("at", at).put("place", place)
  if give_or_take_s is some(leeway) { body = body.put("give_or_take_s", leeway) }
  if description is some(words) { body = body.put("description", words) }
  resident.post("/complaints", body.finish())
}

pub fn complain_often(resident: TestClient, count: Int, at: Moment = second(100)) {
  for _ in 0..count { expect complain(resident, at, point(0, 0)).status() == 201 }
}

pub fn settle(officer: TestClient, id: Str, flight_id: Text?, note: Str = "By radar.") -> Reply {
  officer.post(
    "/complaints/{id}/settlements",
    "\{\"flight_id\":{json.encode(flight_id)},\"note\":{json.quote(note)}}",
  )
}

pub fn correct_time(resident: TestClient, id: Str, at: Moment) -> Reply {
  resident.patch("/complaints/{id}", json.object().put("at", at).finish())
}

pub fn correct_place(resident: TestClient, id: Str, place: Point) -> Reply {
  resident.patch("/complaints/{id}", json.object().put("place", place).finish())
}

// The body of a correction that changes only the words.
pub fn saying(description: Str) -> Text { json.object().put("description", description).finish() }

pub fn latest_outcome(resident: TestClient) -> Text {
  resident.get("/me/complaints").json_at("items.0.outcome")
}

pub fn latest_status(resident: TestClient) -> Text {
  resident.get("/me/complaints").text_at("items.0.outcome.status")
}

pub fn expect_match(reader: TestClient, id: Str, flight_id: Str, matched_by: Str) {
  shown = reader.get("/complaints/{id}")
  expect shown.text_at("flight.id") == flight_id and shown.text_at("matched_by") == matched_by
}

// Both lists are newest first.
pub fn expect_review(officer: TestClient, doubtful: [Text], others: [Text]) {
  expect listed(officer, "/complaints?needs_review=true") == doubtful
  expect listed(officer, "/complaints?needs_review=false") == others
}

pub fn expect_no_allowance(stranger: TestClient) {
  refused = complain(stranger, second(100), point(0, 0))
  expect_refusal(refused, 429, "too_many_complaints")

  // This is the library's default. The real wait would show when someone else complained.
  expect refused.header("retry-after") == "1"
}

// Cases

// The body of a reply or a confirmation.
pub fn excusing(excused: [Deviation]) -> Text {
  statement = samples.statement(excused)
  json.object().put("text", statement.text).put("excuses", statement.excuses).finish()
}

pub const fine = `{"reasons":"Too low over the school.","upheld":[0],"penalty":1500.50}`

pub type CaseStep = opened | replied | confirmed | ruled

// Opens the flight's case, takes its steps up to `last`, and returns its path. The airline claims
// no excuse, and the panel's ruling is `fine`.
pub fn take_case(
  parties: Parties,
  flight_id: Str,
  last: CaseStep,
  confirmed: [Deviation] = [],
) -> Text {
  path = "/flights/{flight_id}/case"
  for step in CaseStep.all[..Int(last) + 1] {
    reply = match step {
      :opened => parties.officer.post(path, "")
      :replied => parties.pilot.post("{path}/reply", excusing([]))
      :confirmed => parties.tower.post("{path}/confirmation", excusing(confirmed))
      :ruled => parties.panel.post("{path}/ruling", fine)
    }

    expect reply.status() == if step is :opened { 201 } else { 200 }
  }

  path
}
