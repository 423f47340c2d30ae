// Which flight a complaint is matched to by its track, and which flights are its candidates.
import json
import server/scenarios
import /src/samples { fix, on_course, point, second, straying }
import ./steps {
  Pair, add_flight, add_pair, airline, clear_track, complain, hire, id_of, listed, sign_up,
  strayed_track, with_server,
}

test "a complaint follows the nearest flight, as tracks are supplied and withdrawn" with scenarios {
  with_server(() => {
    (ann, officer) = (sign_up("ann").client, hire("officer", :officer))
    filed = complain(ann, second(100), point(9500, 1500))
    path = "/complaints/{filed.text_at("id")}"
    expect filed.json_at("flight") == "null"

    farther = id_of(add_flight(officer, "ABC1", on_course(1)))
    expect ann.get(path).text_at("flight.id") == farther

    nearer = id_of(add_flight(officer, "ABC2", straying()))
    expect ann.get(path).text_at("flight.id") == nearer
    expect officer.get("/flights/{nearer}/complaints").text_at("items.0.id") == filed.text_at("id")
    expect officer.get("/flights/{farther}/complaints").int_at("items.size") == 0
    expect hire("pilot", airline("ABC")).get("/flights/{nearer}/complaints").status() == 403

    _ = officer.delete("/flights/{nearer}")
    expect ann.get(path).text_at("flight.id") == farther
  })
}

test "a complaint finds either end of the longest track" with scenarios {
  with_server(() => {
    (ann, officer) = (sign_up("ann").client, hire("officer", :officer))
    id = id_of(add_flight(officer, "ABC1", [fix(-3600, 0, 0, 500), fix(0, 0, 0, 500)]))
    for count in [-3720, 120] {
      expect complain(ann, second(count), point(0, 0)).text_at("flight.id") == id
    }

    for count in [-3721, 121] {
      expect complain(ann, second(count), point(0, 0)).json_at("flight") == "null"
    }

    expect officer.get("/flights/{id}/complaints").int_at("items.size") == 2
  })
}

test "a rough time gets a complaint onto the flight that was overhead" with scenarios {
  with_server(() => {
    (ann, pair) = (sign_up("ann").client, add_pair())
    exact = complain(ann, second(30))
    expect exact.text_at("flight.id") == pair.clear and exact.int_at("give_or_take_s") == 0
    expect exact.text_at("matched_by") == "track" and exact.json_at("settlements") == "[]"

    id = id_of(complain(ann, second(30), give_or_take_s: 150))
    rough = ann.get("/complaints/{id}")
    expect rough.text_at("flight.id") == pair.strayed and rough.int_at("give_or_take_s") == 150
    expect rough.json_at("flight.closest_fix") == json.encode(strayed_track[1])
  })
}

test "the widest span matches a flight 17 minutes away, and is in its list" with scenarios {
  with_server(() => {
    (ann, Pair { officer, strayed, .. }) = (sign_up("ann").client, add_pair())
    late = complain(ann, second(1180), give_or_take_s: 900)
    expect late.text_at("flight.id") == strayed
    expect complain(ann, second(1181), give_or_take_s: 900).json_at("flight") == "null"
    expect listed(officer, "/flights/{strayed}/complaints") == [late.text_at("id")]
  })
}

test "an officer sees each candidate's closest fix and status, nearest first" with scenarios {
  with_server(() => {
    (ann, Pair { officer, clear, strayed }) = (sign_up("ann").client, add_pair())
    shown = officer.get("/complaints/{id_of(complain(ann, second(30)))}/candidates")
    expect shown.int_at("items.size") == 2
    for i, (id, callsign, closest, status) in [
      (clear, "ABC1", clear_track[1], "no_deviation_found"),
      (strayed, "ABC2", strayed_track[1], "apparent_breach"),
    ] {
      expect shown.text_at("items.{i}.id") == id and shown.text_at("items.{i}.callsign") == callsign
      expect shown.json_at("items.{i}.closest_fix") == json.encode(closest)
      expect shown.text_at("items.{i}.status") == status
    }
  })
}

test "a flight is a candidate up to 30 minutes and 5 km away" with scenarios {
  with_server(() => {
    (ann, Pair { officer, strayed, .. }) = (sign_up("ann").client, add_pair())
    for (count, north, size) in [(1960, 2000, 1), (1961, 2000, 0), (160, 7000, 1), (160, 7001, 0)] {
      id = id_of(complain(ann, second(count), point(4000, north)))
      shown = officer.get("/complaints/{id}/candidates")
      expect shown.int_at("items.size") == size
      expect size == 0 or shown.text_at("items.0.id") == strayed
    }
  })
}
