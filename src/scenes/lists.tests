// The order of lists, and paging through them while they change.
import random
import server/scenarios { TestClient, day, kill, start, wait }
import /src/samples { fix, second, straying }
import ./steps {
  Pair, Parties, add_flight, add_pair, airline, complain, correct_time, excusing, hire,
  hire_parties, id_of, listed, settle, sign_up, with_server,
}

test "a flight's list goes by filing, so a correction between pages drops and repeats nothing"
    with scenarios {
  with_server(() => {
    (ann, Pair { officer, strayed, .. }) = (sign_up("ann").client, add_pair())
    a = id_of(complain(ann, second(160)))
    b = id_of(complain(ann, second(170)))
    c = id_of(complain(ann, second(180)))
    path = "/flights/{strayed}/complaints?limit=2"
    rounds: List<List<(Text, Int)>> = [[(a, 190)], [(a, 160), (c, 155)]]
    for corrections in rounds {
      first = officer.get(path)
      expect [0, 1].map(i => first.text_at("items.{i}.id")) == [c, b]
      for (id, count) in corrections {
        expect correct_time(ann, id, second(count)).text_at("flight.id") == strayed
      }

      expect listed(officer, "{path}&from={first.text_at("next")}") == [a]
    }
  })
}

test "a flight that ends at midnight lists its complaints from either day" with scenarios {
  with_server(() => {
    (ann, officer) = (sign_up("ann").client, hire("officer", :officer))
    midnight = -8 * 3600
    fixes = [fix(midnight - 10, 3000, 0, 1000), fix(midnight, 4000, 2000, 1000)]
    flight_id = id_of(add_flight(officer, "ABC4", fixes))
    ids = [120, -130, 1800, 121].map(count => id_of(complain(ann, second(midnight + count))))
    expect listed(officer, "/flights/{flight_id}/complaints") == [ids[1], ids[0]]

    expect settle(officer, ids[2], flight_id).status() == 200
    expect listed(officer, "/flights/{flight_id}/complaints") == [ids[2], ids[1], ids[0]]
  })
}

test "paging gives each of a flight's complaints once, latest filed first, however they move" (
  seed: u64,
) with scenarios {
  with_server(() => {
    (ann, officer) = (sign_up("ann").client, hire("officer", :officer))
    wait(day)

    // The flight begins at either end of an hour, and is as short or as long as one can be.
    var rng = random.new(seed)
    (from, length) = ([0, 1800, 3599][rng.below(3)], [1, 3600][rng.below(2)])
    fixes = [fix(from, 4000, 0, 1000), fix(from + length, 4000, 0, 1000)]
    flight_id = id_of(add_flight(officer, "ABC1", fixes))

    // Those that are settled on it reach the furthest, and the others can also leave its list.
    furthest = [from - 1800, from, from + length, from + length + 1800]
    anywhere = [from - 120, from, from + length + 120, from + length + 121, -86_400]
    ids = List.filled_by(10, i => {
      id_of(complain(ann, second(if i % 2 == 0 { furthest[rng.below(4)] } else { from })))
    })

    for i in 0..10 by 2 { expect settle(officer, ids[i], flight_id).status() == 200 }

    var left_list = List<Text>()
    found = listed(officer, "/flights/{flight_id}/complaints?limit={1 + rng.below(3)}", () => {
      expect complain(ann, second(from)).status() == 201
      for _ in 0..3 {
        i = rng.below(10)
        count = if i % 2 == 0 { furthest[rng.below(4)] } else { anywhere[rng.below(5)] }
        if correct_time(ann, ids[i], second(count)).json_at("flight") == "null" {
          left_list.push(ids[i])
        }
      }
    })

    expect found == ids.reversed().filter(id => found.has(id) or not left_list.has(id))
  })
}

test "the case that was opened last is listed first, whenever its flight was supplied"
    with scenarios {
  with_server(() => {
    (pilot, Pair { officer, strayed, .. }) = (hire("pilot", airline("ABC")), add_pair())
    wait(day)
    later_track = [fix(9000, 3000, 0, 1000), fix(9010, 4000, 2000, 1000)]
    later = id_of(add_flight(officer, "ABC3", later_track))
    for id in [later, strayed] {
      expect officer.post("/flights/{id}/case", "").status() == 201
      wait(1s)
    }

    for reader in [pilot, officer] {
      for query in ["", "stage=awaiting_reply", "limit=1"] {
        expect listed(reader, "/cases?{query}", () => {}) == [strayed, later]
      }
    }

    expect pilot.post("/flights/{later}/case/reply", excusing([])).status() == 200
    expect listed(pilot, "/cases") == [strayed, later]
    kill()
    start([])
    expect listed(pilot, "/cases") == [strayed, later]
  })
}

fn open_next(officer: TestClient, edit unopened: List<Text>) -> Text? {
  id = try unopened.pop()
  wait(1s)
  expect officer.post("/flights/{id}/case", "").status() == 201
  id
}

test "paging gives each case once, latest opened first, whatever is done between pages" (seed: u64)
    with scenarios {
  is_filtered = each(false, true)
  with_server(() => {
    Parties { officer, pilot, .. } = hire_parties()
    flights = List.filled_by(12, i => id_of(add_flight(officer, "ABC{i}", straying(i))))
    var rng = random.new(seed), unopened = copy flights, replied = List<Text>()
    rng.shuffle(edit unopened)
    opened = List.filled_by(8, _ => open_next(officer, edit unopened) else panic("there are 12"))

    stage = if is_filtered { "awaiting_reply" } else { "" }
    found = listed(pilot, "/cases?limit={1 + rng.below(3)}&stage={stage}", () => {
      match rng.below(3) {
        0 => _ = open_next(officer, edit unopened)
        1 => {
          id = opened[rng.below(opened.size)]
          _ = pilot.post("/flights/{id}/case/reply", excusing([]))
          replied.push(id)
        }
        else => {
          kill()
          start([])
        }
      }
    })

    // A case that left the stage meanwhile is listed only if its page came first.
    expect found
      == opened.reversed().filter(id => found.has(id) or not (is_filtered and replied.has(id)))
  })
}

test "each list takes a limit of 1 to 200, and a withdrawn flight has no list" with scenarios {
  with_server(() => {
    Pair { officer, strayed, .. } = add_pair()
    of_flight = "/flights/{strayed}/complaints"
    for path in ["/corridors", "/flights", "/cases", "/complaints", "/me/complaints", of_flight] {
      expect [0, 200, 201].map(limit => officer.get("{path}?limit={limit}").status())
        == [400, 200, 400]
    }

    expect officer.delete("/flights/{strayed}").status() == 204
    expect officer.get(of_flight).status() == 404
  })
}
