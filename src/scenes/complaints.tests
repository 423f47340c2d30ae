// Filing a complaint, and who may read it.
import json
import server/scenarios
import /src/samples { point, second, straying }
import ./steps {
  add_straying, airline, complain, expect_refusal, hire, id_of, log_in, sign_up, with_server,
}

test "a complaint is read only by its resident and by officers" with scenarios {
  with_server(() => {
    (ann, officer) = (sign_up("ann").client, hire("officer", :officer))
    id = id_of(complain(ann, second(100), point(9500, 1500)))
    expect ann.get("/me/complaints").text_at("items.0.id") == id
    expect officer.get("/complaints").text_at("items.0.id") == id
    for reader in [ann, officer] {
      expect reader.get("/complaints/{id}").int_at("place.east") == 9500
    }

    others = [
      sign_up("bo").client,
      hire("pilot", airline("ABC")),
      hire("tower", :air_traffic),
      hire("panel", :panel),
      log_in("admin"),
    ]
    for other in others {
      expect other.get("/complaints/{id}").status() == 404
      expect other.get("/complaints").status() == 403
      expect other.get("/me/complaints").int_at("items.size") == 0
    }
  })
}

test "a complaint is shown as it was filed, with the fix that matched it" with scenarios {
  with_server(() => {
    (ann, officer) = (sign_up("ann").client, hire("officer", :officer))
    _ = add_straying(officer)
    id = id_of(complain(ann, second(101), point(9400, 1600), description: "Loud."))
    shown = officer.get("/complaints/{id}")
    expect shown.json_at("at") == json.encode(second(101))
    expect shown.json_at("place") == json.encode(point(9400, 1600))
    expect shown.text_at("description") == "Loud." and shown.text_at("flight.callsign") == "ABC1"
    expect shown.json_at("flight.closest_fix") == json.encode(straying()[10])
  })
}

test "a complaint shows who filed it, wherever it's read" with scenarios {
  with_server(() => {
    (ann, officer) = (sign_up("ann"), hire("officer", :officer))
    flight = add_straying(officer)
    filed = complain(ann.client, second(100), point(9500, 1500))
    expect filed.text_at("resident_id") == ann.id
    expect officer.get("/complaints/{filed.text_at("id")}").text_at("resident_id") == ann.id
    expect ann.client.get("/me/complaints").text_at("items.0.resident_id") == ann.id
    for path in ["/complaints", "/flights/{flight}/complaints"] {
      expect officer.get(path).text_at("items.0.resident_id") == ann.id
    }
  })
}

test "a complaint can't be about the future" with scenarios {
  with_server(() => {
    ann = sign_up("ann").client
    expect complain(ann, Clock.now().round_down(1ms) + 2m, point(0, 0)).status() == 201
    expect complain(ann, Clock.now() + 3m, point(0, 0)).status() == 400
  })
}

test "a complaint can't be about a year that RFC 3339 can't write" with scenarios {
  with_server(() => {
    body = `{"at":"0000-01-01T00:00:00+23:59","place":{"east":0,"north":0}}`
    ann = sign_up("ann").client
    expect ann.post("/complaints", body).status() == 400
    expect ann.post("/complaints", body.replace("+23:59", "Z")).status() == 201
  })
}

test "a span is 0 to 900 whole seconds, and may reach into the future" with scenarios {
  with_server(() => {
    ann = sign_up("ann").client
    body = `{"at":"2027-03-01T08:00:30Z","place":{"east":4000,"north":2000},"give_or_take_s":N}`
    for leeway in ["901", "-1", "1.5", "null", `"60"`] {
      expect ann.post("/complaints", body.replace("N", leeway)).status() == 400
    }

    expect ann.post("/complaints", body.replace("N", "0")).status() == 201

    now = Clock.now().round_down(1ms)
    expect complain(ann, now + 2m, give_or_take_s: 900).status() == 201
    expect_refusal(complain(ann, now + 3m, give_or_take_s: 900), 400, "in_the_future")
  })
}
