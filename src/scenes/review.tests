// Which complaints an officer is asked to review.
import json
import random
import server/scenarios { day, kill, start, wait }
import /src/samples { point, second }
import ./steps {
  Pair, add_pair, complain, correct_place, correct_time, expect_match, expect_refusal,
  expect_review, house, id_of, latest_status, listed, saying, settle, sign_up, with_server,
}

test "a complaint needs review if the widest span would match a flight that strayed"
    with scenarios {
  with_server(() => {
    (ann, officer) = (sign_up("ann").client, add_pair().officer)
    exact = id_of(complain(ann, second(30)))
    rough = id_of(complain(ann, second(30), give_or_take_s: 150))
    beneath = id_of(complain(ann, second(10), point(4000, 0)))
    expect ann.get("/complaints/{beneath}").text_at("flight.callsign") == "ABC1"
    expect_review(officer, [exact], [beneath, rough])
    expect listed(officer, "/complaints") == [beneath, rough, exact]
    expect officer.get("/complaints?needs_review=maybe").status() == 400
    expect ann.get("/complaints?needs_review=true").status() == 403
  })
}

test "a complaint needs review if it has a candidate but no flight" with scenarios {
  with_server(() => {
    (ann, officer) = (sign_up("ann").client, add_pair().officer)
    rough = id_of(complain(ann, second(1181), give_or_take_s: 900))
    (late, too_late) = (id_of(complain(ann, second(1960))), id_of(complain(ann, second(1961))))
    expect_review(officer, [late, rough], [too_late])
  })
}

test "a complaint that's put right after it was settled on no flight needs review" with scenarios {
  with_server(() => {
    (ann, Pair { officer, strayed, .. }) = (sign_up("ann").client, add_pair())
    wait(day)
    id = id_of(complain(ann, second(86_560)))
    expect settle(officer, id, none).status() == 200
    corrected = correct_time(ann, id, second(160))
    expect corrected.status() == 200 and corrected.text_at("matched_by") == "officer"
    expect corrected.text_at("outcome.status") == "no_matching_flight"
    expect_review(officer, [id], [])
    kill()
    start([])
    expect_review(officer, [id], [])

    expect settle(officer, id, strayed).status() == 200
    expect latest_status(ann) == "apparent_breach"
    expect_review(officer, [], [id])
  })
}

test "a settled complaint needs review once it has moved, even back, but not for its words"
    with scenarios {
  with_server(() => {
    (ann, Pair { officer, clear, .. }) = (sign_up("ann").client, add_pair())
    wait(day)
    id = id_of(complain(ann, second(30), point(4000, 0), give_or_take_s: 150))
    expect settle(officer, id, clear).status() == 200
    expect ann.patch("/complaints/{id}", saying("Loud.")).status() == 200
    expect_review(officer, [], [id])
    expect correct_time(ann, id, second(30)).status() == 200
    expect_review(officer, [], [id])
    expect_refusal(correct_time(ann, id, second(86_560)), 409, "not_near")
    expect_review(officer, [], [id])

    moved = correct_place(ann, id, house)
    expect moved.text_at("flight.id") == clear and moved.int_at("give_or_take_s") == 150
    expect_review(officer, [id], [])
    expect listed(officer, "/flights/{clear}/complaints") == [id]
    expect correct_place(ann, id, point(4000, 0)).status() == 200
    expect ann.patch("/complaints/{id}", saying("Very loud.")).status() == 200
    expect_review(officer, [id], [])
  })
}

test "a correction asks for review only while the complaint can be settled again" with scenarios {
  with_server(() => {
    (ann, Pair { officer, clear, .. }) = (sign_up("ann").client, add_pair())
    id = id_of(complain(ann, second(30)))
    for _ in 0..19 { expect settle(officer, id, clear).status() == 200 }
    expect ann.patch("/complaints/{id}", `{"give_or_take_s":60}`).status() == 200
    expect_review(officer, [id], [])

    expect settle(officer, id, clear).status() == 200
    corrected = correct_time(ann, id, second(160))
    expect corrected.status() == 200 and corrected.text_at("flight.id") == clear
    expect_review(officer, [], [id])
  })
}

test "a complaint whose settled flight is withdrawn needs review, even after 20 settlements"
    with scenarios {
  with_server(() => {
    (ann, Pair { officer, clear, strayed }) = (sign_up("ann").client, add_pair())
    wait(day)
    id = id_of(complain(ann, second(30)))
    for _ in 0..20 { expect settle(officer, id, strayed).status() == 200 }
    expect_review(officer, [], [id])

    expect officer.delete("/flights/{strayed}").status() == 204
    expect_match(ann, id, clear, "track")
    expect listed(officer, "/flights/{clear}/complaints") == [id]
    expect_review(officer, [id], [])

    expect correct_time(ann, id, second(86_560)).status() == 200
    expect latest_status(ann) == "no_matching_flight"
    expect_review(officer, [id], [])
  })
}

// Each field has few values, so that it's often sent unchanged, or put back.
fn random_correction(edit rng: random.Rng) -> Text {
  var body = json.object()
  if rng.below(3) == 0 { body = body.put("at", second([30, 160, 3000][rng.below(3)])) }
  if rng.below(3) == 0 { body = body.put("give_or_take_s", 150 * rng.below(2)) }
  if rng.below(3) == 0 { body = body.put("place", point(4000, 2000 * rng.below(2))) }
  if rng.below(2) == 0 { body = body.put("description", "No. {rng.below(2)}") }
  body.finish()
}

test "a settled complaint needs review just if it has moved since, and can be settled again" (
  seed: u64,
) with scenarios {
  with_server(() => {
    (ann, Pair { officer, clear, strayed }) = (sign_up("ann").client, add_pair())
    id = id_of(complain(ann, second(30)))
    choices: List<Text?> = [none, clear, strayed]

    // These are the times, spans and places that it has shown since it was last settled.
    var rng = random.new(seed), shown = Set<List<Text>>(), count = 0
    for step in 0..90 {
      if step == 0 or rng.below(3) == 0 {
        if settle(officer, id, choices[rng.below(3)]).status() == 200 {
          shown = Set()
          count += 1
        }
      } else {
        _ = ann.patch("/complaints/{id}", random_correction(edit rng))
      }

      current = ann.get("/complaints/{id}")
      shown.add(["at", "give_or_take_s", "place"].map(field => current.json_at(field)))
      if shown.size > 1 and count < 20 {
        expect_review(officer, [id], [])
      } else {
        expect_review(officer, [], [id])
      }
    }
  })
}
