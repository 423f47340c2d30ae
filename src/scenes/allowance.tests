// The 2,000 complaints a day that members with no role share.
import tasks
import server/scenarios { becomes_true, kill, start, wait }
import /src/samples { point, second, straying }
import ./steps {
  Pair, add_flight, add_pair, complain, complain_often, correct_time, expect_no_allowance, hire,
  id_of, listed, log_in, member_id, settle, sign_up, with_server,
}

test "strangers share 2,000 complaints a day, and the office can work on and clear them"
    with scenarios {
  set_time_limit(5m)
  with_server(() => {
    (officer, fifth) = (hire("officer", :officer), sign_up("fifth"))
    strangers = List.filled_by(4, number => sign_up("stranger{number}"))
    for stranger in strangers { complain_often(stranger.client, 500) }
    expect_no_allowance(fifth.client)
    kill()
    start([])
    expect_no_allowance(fifth.client)
    expect fifth.client.get("/me/complaints").int_at("items.size") == 0
    expect add_flight(officer, "ABC1", straying()).status() == 201

    admin = log_in("admin")
    expect admin.put("/roles/{fifth.id}", `{"role":"known_resident"}`).status() == 200
    complain_often(fifth.client, 1)

    // The newest complaint is the fifth's, and the one before is the last stranger's.
    flooder = officer.get("/complaints").text_at("items.1.resident_id")
    expect officer.delete("/members/{flooder}").status() == 403
    expect admin.delete("/members/{flooder}").status() == 204
    expect strangers[3].client.get("/me/complaints").status() == 401
    expect becomes_true(2s, () => not officer.get("/complaints").contains(flooder))

    complain_often(sign_up("sixth").client, 500)
    expect_no_allowance(sign_up("seventh").client)
  })
}

test "when two strangers go for the last of the allowance at once, one gets it" with scenarios {
  set_time_limit(5m)
  with_server(() => {
    for number, count in [500, 500, 500, 499] {
      complain_often(sign_up("stranger{number}").client, count)
    }

    rivals = [sign_up("ann").client, sign_up("bo").client, hire("kim", :known_resident)]
    statuses = tasks.map_index(3, i => complain(rivals[i], second(100), point(0, 0)).status())
    expect statuses[..2].sorted() == [201, 429] and statuses[2] == 201

    wait(23h + 55m)
    expect_no_allowance(rivals[0])
    wait(5m)
    complain_often(rivals[0], 1)
  })
}

test "settling uses and frees no allowance, and a settlement goes with its complaint"
    with scenarios {
  set_time_limit(5m)
  with_server(() => {
    (ann, Pair { officer, clear, strayed }) = (sign_up("ann"), add_pair())
    filed = complain(ann.client, second(30), description: "Loud.")
    for number, count in [500, 500, 500, 499] {
      complain_often(sign_up("stranger{number}").client, count, second(1000))
    }

    (id, repeating) = (filed.text_at("id"), officer.with_header("idempotency-key", "k"))
    settled = settle(repeating, id, strayed)
    expect settled.status() == 200 and settle(repeating, id, strayed).body == settled.body
    for field in ["at", "place", "description", "filed_at", "resident_id"] {
      expect settled.json_at(field) == filed.json_at(field)
    }

    expect_no_allowance(sign_up("bo").client)
    expect log_in("admin").delete("/members/{ann.id}").status() == 204
    expect becomes_true(2s, () => officer.get("/complaints/{id}").status() == 404)
    expect settle(repeating, id, strayed).status() == 404
    for flight_id in [clear, strayed] {
      expect listed(officer, "/flights/{flight_id}/complaints").is_empty()
    }
  })
}

test "a correction neither uses nor frees either limit, and is taken when both are used up"
    with scenarios {
  set_time_limit(5m)
  with_server(() => {
    (ann, bo) = (sign_up("ann").client, sign_up("bo").client)
    id = id_of(complain(ann, second(30), description: "Loud."))
    expect correct_time(ann, id, second(40)).status() == 200
    complain_often(ann, 499)
    for number in 0..3 { complain_often(sign_up("stranger{number}").client, 500) }
    expect correct_time(ann, id, second(160)).status() == 200
    expect_no_allowance(bo)

    // Once she's known, only her own limit can refuse her. Her complaint still counts for both.
    _ = log_in("admin").put("/roles/{member_id("ann")}", `{"role":"known_resident"}`)
    wait(23h)
    expect correct_time(ann, id, second(-100_000)).status() == 200
    expect complain(ann, second(100)).status() == 409
    expect_no_allowance(bo)
    wait(1h)
    complain_often(ann, 500)
  })
}
