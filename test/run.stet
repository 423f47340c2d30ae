// Sends the built server its largest inputs, takes the case to a ruling, and checks that the
// resident can read it after a kill. Then it tries a busy airport on two noisy days, and a flood.
import error
import exec
import json { Json }
import settings
import tasks
import web

data Login is Json { name: Text, password: Text }
data Session is Json { id: Text, token: Text }
data Saved is Json { id: Text }
data Point is Json { east: Int, north: Int }
data Fix is Json { at: Moment, east: Int, north: Int, height_ft: Int }
data Checkpoint is Json { name: Text, left: Point, right: Point, min_height_ft: Int }
data Deviation is Json { kind: Text, from: Moment, to: Moment }
data Excuse is Json { cause: Text, covers: Deviation }
data Case is Json { unexcused: List<Deviation> }
data Outcome is Json { status: Text }
data Candidates is Json { items: List<Saved> }
data Complaint is Json { id: Text, resident_id: Text, outcome: Outcome }
data Complaints is Json { items: List<Complaint>, next: Text? }

const password = "a long password"
const max_body = 64 << 20  // The worst flight has 73,800 findings.

fn second(count: Int) -> Moment { Moment.from_seconds(1_700_000_000 + count) }

// Starts the server, and waits until it says that it's ready.
fn start() -> exec.Child {
  program = settings.program("PROGRAM") else panic("PROGRAM isn't set")
  options = exec.Start {
    output: :pipe,
    error: :inherit,
    env: [
      exec.Variable { name: "ADMIN_NAME", value: "admin" },
      exec.Variable { name: "ADMIN_PASSWORD", value: password },
    ],
    overrides: exec.any_environment(),
  }

  :started(server) = exec.start(program, options) else panic("the server didn't start")
  if Exec.stream(server, :output)?.next() is none { panic("the server didn't start") }
  server
}

fn client(session: Session?) -> web.Client {
  url = settings.url("URL") else panic("URL isn't set")
  var api = web.Client { site: web.site(url) }
  if session is some(known) { api.auth = web.bearer_from_secret(copy known.token, url) }
  api
}

fn hire(admin: web.Client, name: Str, role: Str) -> web.Client {
  session = client(none).post_json<Session>("/join", json.encode(Login { name, password }))
  _ = admin.request("/roles/{session.id}", web.Request {
    method: "PUT",
    body: :bytes("application/json", role.bytes),
  })

  client(session)
}

fn large_post(body: Str) -> web.Request {
  web.Request { method: "POST", body: :bytes("application/json", body.bytes), max_body }
}

fn largest_complaint(at: Moment) -> Text {
  json.object()
    .put("at", at)
    .put("place", Point { east: 0, north: 0 })
    .put("description", "a".repeat(4000))
    .finish()
}

// The track zigzags for an hour, low through all 20 checkpoints at every second.
fn add_worst_flight(officer: web.Client) -> Text {
  checkpoints = List.filled_by(20, i => Checkpoint {
    name: "{i}".pad_end(100, 'x'),
    left: Point { east: 100 + i, north: 9000 },
    right: Point { east: 100 + i, north: -9000 },
    min_height_ft: 1000,
  })

  corridor = json.object()
    .put("name", "East")
    .put("half_width_m", 1000)
    .put("center_line", List.filled_by(100, i => Point { east: 200 * i, north: 0 }))
    .put("checkpoints", checkpoints)
    .finish()
  track = List.filled_by(3601, i => Fix {
    at: second(i),
    east: i % 2 * 300,
    north: i % 2 * 2000,
    height_ft: 500,
  })

  add_flight(officer, "ABC1", officer.post_json<Saved>("/corridors", corridor).id, track)
}

fn add_flight(officer: web.Client, callsign: Str, corridor_id: Str, track: List<Fix>) -> Text {
  flight = json.object()
    .put("callsign", callsign)
    .put("airline", "ABC")
    .put("corridor_id", corridor_id)
    .put("track", track)
    .finish()
  officer.request("/flights", large_post(flight)).parse_json<Saved>().id
}

fn decide_case(admin: web.Client, id: Str) {
  pilot = hire(admin, "pilot", `{"role":"airline","airline":"ABC"}`)
  tower = hire(admin, "tower", `{"role":"air_traffic"}`)
  panel = hire(admin, "panel", `{"role":"panel"}`)
  excuses = List.filled_by(50, i => Excuse {
    cause: "weather",
    covers: Deviation { kind: "too_low", from: second(i + 1), to: second(i + 1) },
  })

  statement = json.object().put("text", "a".repeat(8000)).put("excuses", excuses).finish()
  _ = pilot.post_json<Case>("/flights/{id}/case/reply", statement)
  left = tower.post_json<Case>("/flights/{id}/case/confirmation", statement).unexcused
  if left.size != 1800 + (3600 - 50) * 20 { panic("the wrong portions are left") }

  ruling = json.object()
    .put("reasons", "a".repeat(8000))
    .put("upheld", List.filled_by(left.size, i => i))
    .put("penalty", 500)
    .finish()
  _ = panel.request("/flights/{id}/case/ruling", large_post(ruling))
}

// Items this large end a page before its limit, so this reads every page.
fn check_upheld(get_page: fn(Str) -> Complaints fails error.Error) {
  var upheld = 0, from = ""
  loop {
    page = get_page(from)
    upheld += page.items.count(item => item.outcome.status == "upheld")
    from = page.next else break
  }

  if upheld != 500 { panic("an outcome is lost") }
}

// Known residents file 10,000 copies of a complaint, all at once. Returns one of those residents.
fn complain_in_bulk(admin: web.Client, name: Str, at: Moment, give_or_take_s: Int) -> web.Client {
  complaint = json.object()
    .put("at", at)
    .put("give_or_take_s", give_or_take_s)
    .put("place", Point { east: 3000, north: 0 })
    .finish()
  residents =
    List.filled_by(20, number => hire(admin, "{name}{number}", `{"role":"known_resident"}`))
  _ = tasks.map_index(residents.size, number => {
    for _ in 0..500 {
      _ = residents[number].post_json<Saved>("/complaints", complaint)
    }
  })

  residents[0]
}

// Records 120 departures, each tracked for an hour, and returns their ids.
fn add_departures(officer: web.Client, first_at: Int, seconds_apart: Int) -> List<Text> {
  corridor = json.object()
    .put("name", "Busy")
    .put("half_width_m", 1000)
    .put("center_line", List.filled_by(2, i => Point { east: 20_000 * i, north: 0 }))
    .finish()
  corridor_id = officer.post_json<Saved>("/corridors", corridor).id
  var ids = List<Text>()
  for number in 0..120 {
    track = List.filled_by(3601, i => Fix {
      at: second(first_at + seconds_apart * number + i),
      east: 100 * i,
      north: 0,
      height_ft: 10 * i,
    })

    ids.push(add_flight(officer, "BUSY{number.zero_pad(3)}", corridor_id, track))
  }

  ids
}

// A release has 2 s for a page, unless its tracks have tens of thousands of findings. Scripts run
// an unoptimized build, which takes 4 times as long.
fn quick_page(reader: web.Client, path: Url) -> Complaints {
  reader.request(path, web.Request { timeout: 4s, max_body }).parse_json<Complaints>()
}

// A flight leaves every minute and is tracked for an hour. There are 10,000 complaints about one of
// them, which mustn't hold up the list for an earlier flight that was still in the air.
fn check_busy_airport(admin: web.Client, officer: web.Client) {
  noon = 100_000
  _ = complain_in_bulk(admin, "resident", second(noon + 90 * 60 + 30), 0)
  ids = add_departures(officer, noon, 60)
  if quick_page(officer, "/flights/{ids[90]}/complaints").items.size != 50 {
    panic("the wrong complaints are listed")
  }

  for minute in [60, 89] {
    var from = ""
    loop {
      page = quick_page(officer, "/flights/{ids[minute]}/complaints?from={from}")
      if not page.items.is_empty() { panic("the wrong complaints are listed") }
      from = page.next else break
    }
  }
}

fn check_first_page(reader: web.Client, path: Url, has_items: Bool) {
  if quick_page(reader, path).items.is_empty() == has_items {
    panic("the wrong complaints are listed")
  }
}

// A flight leaves every 90 seconds, and 10,000 complaints have the widest span. Flights 50 to 70
// were overhead in that span, so they tie, and the first has them all.
fn check_rough_times(admin: web.Client, officer: web.Client) {
  noon = 200_000
  resident = complain_in_bulk(admin, "rough", second(noon + 60 * 90 + 30), 900)
  ids = add_departures(officer, noon, 90)
  check_first_page(resident, "/me/complaints?limit=200", has_items: true)
  check_first_page(officer, "/complaints?limit=200", has_items: true)
  check_first_page(officer, "/complaints?limit=200&needs_review=false", has_items: true)
  check_first_page(officer, "/complaints?limit=200&needs_review=true", has_items: false)
  check_first_page(officer, "/flights/{ids[50]}/complaints?limit=200", has_items: true)
  check_first_page(officer, "/flights/{ids[51]}/complaints?limit=200", has_items: false)

  // Flights 40 to 80 were within 5 km in the hour around it.
  id = quick_page(officer, "/complaints").items[0].id
  if officer.get_json<Candidates>("/complaints/{id}/candidates").items.size != 41 {
    panic("the wrong candidates are listed")
  }

  own = quick_page(resident, "/me/complaints").items[0].id
  correct_every_field(resident, own, second(noon + 100 * 90))
  if quick_page(officer, "/flights/{ids[90]}/complaints").items.map(it => copy it.id) != [own] {
    panic("the corrected complaint isn't in its flight's list")
  }
}

fn settle_to_the_limit(officer: web.Client, complaint_id: Str, flight_id: Str) {
  settlement = json.object().put("flight_id", flight_id).put("note", "a".repeat(1000)).finish()
  for _ in 0..20 {
    _ = officer.post_json<Saved>("/complaints/{complaint_id}/settlements", settlement)
  }
}

fn correct_every_field(resident: web.Client, complaint_id: Str, at: Moment) {
  correction = json.object()
    .put("at", at)
    .put("give_or_take_s", 900)
    .put("place", Point { east: 100, north: 0 })
    .put("description", "b".repeat(4000))
    .finish()
  request = web.Request { ..large_post(correction), method: "PATCH" }
  _ = resident.request("/complaints/{complaint_id}", request)
}

// Strangers fill the allowance with the largest complaints. Ann has already filed 500 of them.
fn check_flood(admin: web.Client, officer: web.Client) {
  complaint = largest_complaint(second(-1000))
  for number in 0..3 {
    stranger = hire(admin, "stranger{number}", `{"role":"resident"}`)
    for _ in 0..500 { _ = stranger.post_json<Saved>("/complaints", complaint) }
  }

  refused = hire(admin, "bo", `{"role":"resident"}`).send("/complaints", large_post(complaint))
  if refused is not :response(web.Response { status: 429, .. }) { panic("the flood went on") }
  _ = hire(admin, "kim", `{"role":"known_resident"}`).post_json<Saved>("/complaints", complaint)

  flooder = officer.get_json<Complaints>("/complaints").items[1].resident_id
  _ = admin.request("/members/{flooder}", web.Request { method: "DELETE" })
}

fn main() {
  var server = start()
  admin = client(client(none).post_json<Session>("/login", json.encode(Login {
    name: "admin",
    password,
  })))

  officer = hire(admin, "officer", `{"role":"officer"}`)
  resident = hire(admin, "ann", `{"role":"resident"}`)
  id = add_worst_flight(officer)
  complaint = largest_complaint(second(100))
  for number in 0..500 {
    filed = resident.post_json<Saved>("/complaints", complaint)
    if number % 10 == 0 {
      settle_to_the_limit(officer, filed.id, id)
      correct_every_field(resident, filed.id, second(1800))
    }
  }

  _ = officer.request("/flights/{id}/case", web.Request { method: "POST" })
  decide_case(admin, id)

  _ = exec.stop(server, :kill, 0s)
  server = start()
  check_upheld(from => resident.get_json<Complaints>("/me/complaints?limit=200&from={from}"))
  check_upheld(from => officer.get_json<Complaints>("/complaints?limit=200&from={from}"))
  check_upheld(
    from => officer.get_json<Complaints>("/flights/{id}/complaints?limit=200&from={from}")
  )
  for list in ["corridors", "flights", "cases"] {
    _ = officer.request("/{list}", web.Request { max_body })
  }

  _ = officer.request("/flights/{id}", web.Request { max_body })
  for part in ["track", "case"] {
    _ = officer.request("/flights/{id}/{part}", web.Request { max_body })
  }

  check_busy_airport(admin, officer)
  check_rough_times(admin, officer)
  check_flood(admin, officer)
  if exec.stop(server, :term, 10s) is not :exited(0) { panic("the server didn't stop cleanly") }
}
