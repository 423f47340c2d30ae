import ./samples { fix, on_course, point, second, straying }

fn flight(callsign: Str, fixes: Track) -> Departure {
  Departure { flight_id: callsign, callsign, fixes }
}

fn matched(
  count: Int,
  place: grid.Point,
  flights: [Departure],
  give_or_take_s: complaint.LeewaySeconds = 0,
) -> Text {
  disturbance = Disturbance { at: second(count), place, give_or_take_s }
  best_match(disturbance, flights)?.flight_id else "nothing"
}

test "a flight matches up to 2 minutes and 5 km away" {
  flights = [flight("A", [fix(0, 0, 0, 500)])]
  side = each(-1, 1)
  expect matched(120 * side, point(3000, 4000), flights) == "A"
  expect matched(121 * side, point(0, 0), flights) == "nothing"
  expect matched(0, point(3000, 4001), flights) == "nothing"
  expect matched(0, point(0, 0), []) == "nothing"
}

test "of two flights at the same time, the nearer one matches" {
  flights = [flight("A", on_course()), flight("B", straying())]
  expect matched(100, point(9500, 1400), flights) == "B"
  expect matched(100, point(9500, 100), flights) == "A"
}

test "of two flights along one line, the one at the reported time matches" {
  flights = [flight("A", on_course()), flight("B", on_course(90))]
  expect matched(110, point(9500, 0), flights) == "A"
  expect matched(180, point(9500, 0), flights) == "B"
}

test "a low flight nearby beats a high one overhead" {
  flights = [flight("A", [fix(0, 0, 0, 9000)]), flight("B", [fix(0, 1000, 0, 500)])]
  expect matched(0, point(0, 0), flights) == "B"
}

// In these two, B is just that many meters away over the ground, and A wins a tie.
test "40 seconds count as 1,000 meters, early or late" {
  mistimed = flight("A", [fix(each(-40, 40), 0, 0, 0)])
  expect matched(0, point(0, 0), [mistimed, flight("B", [fix(0, 1000, 0, 0)])]) == "A"
  expect matched(0, point(0, 0), [mistimed, flight("B", [fix(0, 999, 0, 0)])]) == "B"
}

test "10,000 feet count as 3,048 meters" {
  high = flight("A", [fix(0, 0, 0, 10_000)])
  expect matched(0, point(0, 0), [high, flight("B", [fix(0, 0, 3048, 0)])]) == "A"
  expect matched(0, point(0, 0), [high, flight("B", [fix(0, 0, 3047, 0)])]) == "B"
}

test "a tie doesn't depend on the order of the flights" {
  (first, other) = (flight("A", on_course()), flight("B", on_course()))
  expect matched(0, point(0, 0), [first, other]) == "A"
  expect matched(0, point(0, 0), [other, first]) == "A"
}

test "a flight isn't placed overhead during a gap" {
  flights = [flight("A", [fix(0, -6000, 0, 500), fix(100, 6000, 0, 500)])]
  expect matched(50, point(0, 0), flights) == "nothing"
}

test "a flight matches up to 2 minutes from either end of the span" {
  flights = [flight("A", [fix(0, 0, 0, 500)])]
  (side, leeway) = (each(-1, 1), each(1, 900))
  expect matched((leeway + 120) * side, point(3000, 4000), flights, leeway) == "A"
  expect matched((leeway + 121) * side, point(0, 0), flights, leeway) == "nothing"
}

test "time counts only outside the span" {
  (side, (count, meters)) = (each(-1, 1), each((100, 1), (300, 1), (340, 1000)))
  mistimed = flight("B", [fix(count * side, 0, 0, 0)])
  expect matched(0, point(0, 0), [mistimed, flight("A", [fix(0, meters + 1, 0, 0)])], 300) == "B"
  expect matched(0, point(0, 0), [mistimed, flight("A", [fix(0, meters - 1, 0, 0)])], 300) == "A"
}

fn candidate_ids(count: Int, place: grid.Point, flights: [Departure]) -> List<Text> {
  candidates(Disturbance { at: second(count), place }, flights).map(found => copy found.flight_id)
}

test "a candidate is up to 30 minutes and 5 km away, at one fix" {
  (flights, side) = ([flight("A", [fix(0, 0, 0, 500)])], each(-1, 1))
  expect candidate_ids(1800 * side, point(3000, 4000), flights) == ["A"]
  expect candidate_ids(1801 * side, point(0, 0), flights).is_empty()
  expect candidate_ids(0, point(3000, 4001), flights).is_empty()

  passing = flight("A", [fix(0, 5001, 0, 500), fix(1801, 0, 0, 500)])
  expect candidate_ids(0, point(0, 0), [passing]).is_empty()
}

test "candidates come nearest first, and then by callsign" {
  flights = [
    flight("A", [fix(41, 0, 0, 0)]),
    flight("C", [fix(-40, 0, 0, 0)]),
    flight("B", [fix(0, 1000, 0, 0)]),
    flight("D", [fix(0, 999, 0, 0)]),
  ]
  expect candidate_ids(0, point(0, 0), flights) == ["D", "B", "C", "A"]
}
