// What the scenes share: the server on a simulated network, disk and clock, and its people.
import json
import server/scenarios { Reply, TestClient, anonymous, as_user }
import ./deviation { Deviation }
import ./grid { Point }
import ./role { AirlineCode, Employer, Role }
import ./samples
import ./track { Fix }

pub const admin_settings: List<Text> = ["ADMIN_NAME=admin", "ADMIN_PASSWORD=admin secret phrase"]

pub data Person { id: Text, client: TestClient }

fn enter(path: Str, name: Str) -> Person {
  reply = anonymous().post(path, "name={name}&password={name}+secret+phrase", :form)
  Person { id: reply.text_at("id"), client: as_user(name).with_login(reply) }
}

pub fn sign_up(name: Str) -> Person { enter("/join", name) }

pub fn log_in(name: Str) -> TestClient { enter("/login", name).client }

pub fn member_id(name: Str) -> Text { enter("/login", name).id }

// Signs someone up, and has the admin give them a role.
pub fn hire(name: Str, role: Role) -> TestClient {
  person = sign_up(name)
  expect log_in("admin").put("/roles/{person.id}", json.encode(role)).status() == 200
  person.client
}

pub fn add_corridor(officer: TestClient) -> Text {
  officer.post("/corridors", json.encode(samples.eastbound())).text_at("id")
}

// The airline is the callsign's first three letters.
pub fn add_flight(officer: TestClient, callsign: Str, fixes: List<Fix>) -> Reply {
  body = json.object()
    .put("callsign", callsign)
    .put("airline", callsign[..3])
    .put("corridor_id", add_corridor(officer))
    .put("track", fixes)
    .finish()
  officer.post("/flights", body)
}

pub fn airline(code: AirlineCode) -> Role { :airline(Employer { airline: code }) }

pub fn complain(resident: TestClient, at: Moment, place: Point) -> Reply {
  resident.post("/complaints", json.object().put("at", at).put("place", place).finish())
}

// The leeway is given as JSON, so that it can be a bad one.
pub fn complain_roughly(resident: TestClient, at: Moment, place: Point, leeway: Str) -> Reply {
  resident.post(
    "/complaints",
    "\{\"at\":{json.encode(at)},\"place\":{json.encode(place)},\"give_or_take_s\":{leeway}}",
  )
}

pub fn complain_often(resident: TestClient, count: Int, at: Moment = samples.second(100)) {
  for _ in 0..count {
    expect complain(resident, at, samples.point(0, 0)).status() == 201
  }
}

pub fn settle(officer: TestClient, id: Str, flight_id: Text?, note: Str = "By radar.") -> Reply {
  officer.post(
    "/complaints/{id}/settlements",
    "\{\"flight_id\":{json.encode(flight_id)},\"note\":{json.quote(note)}}",
  )
}

pub fn correct_time(resident: TestClient, id: Str, at: Moment) -> Reply {
  resident.patch("/complaints/{id}", json.object().put("at", at).finish())
}

pub fn correct_place(resident: TestClient, id: Str, place: Point) -> Reply {
  resident.patch("/complaints/{id}", json.object().put("place", place).finish())
}

pub data Parties { officer: TestClient, pilot: TestClient, tower: TestClient, panel: TestClient }

pub fn hire_parties() -> Parties {
  Parties {
    officer: hire("officer", :officer),
    pilot: hire("pilot", airline("ABC")),
    tower: hire("tower", :air_traffic),
    panel: hire("panel", :panel),
  }
}

// Records a straying flight, opens its case, and returns the case's path.
pub fn open_case(officer: TestClient) -> Text {
  id = add_flight(officer, "ABC1", samples.straying()).text_at("id")
  expect officer.post("/flights/{id}/case", "").status() == 201
  "/flights/{id}/case"
}

// The body of a reply or a confirmation.
pub fn excusing(excused: [Deviation]) -> Text {
  statement = samples.statement(excused)
  json.object().put("text", statement.text).put("excuses", statement.excuses).finish()
}

pub const fine = `{"reasons":"Too low over the school.","upheld":[0],"penalty":1500.50}`

pub fn latest_outcome(resident: TestClient) -> Text {
  resident.get("/me/complaints").json_at("items.0.outcome")
}

pub fn latest_status(resident: TestClient) -> Text {
  resident.get("/me/complaints").text_at("items.0.outcome.status")
}
