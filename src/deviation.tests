import ./samples { second, span }

fn off(from: Int, to: Int) -> Deviation { span(:off_corridor, from, to) }

test "an excuse takes out only the time that it covers" {
  expect unexcused([off(10, 50)], [off(20, 30)]) == [off(10, 19), off(31, 50)]
  expect unexcused([off(10, 50)], [off(0, 10), off(50, 60)]) == [off(11, 49)]
  expect unexcused([off(10, 50)], [off(0, 9), off(51, 60)]) == [off(10, 50)]
}

test "an excuse takes out only the kind that it covers" {
  expect unexcused([off(10, 50), span(:too_low, 20, 20)], [off(0, 99)]) == [span(:too_low, 20, 20)]
}

test "excuses that meet leave nothing between them" {
  expect unexcused([off(10, 50)], [off(31, 50), off(10, 30)]).is_empty()
}

type Count = Int where 0 <= it <= 12
type Spans = List<(Kind, Count, Count)> where it.size <= 6

fn spans_of(drawn: Spans) -> List<Deviation> {
  drawn.map(((kind, a, b)) => span(kind, min(a, b), max(a, b)))
}

test "the order of the excuses makes no difference, and nor does repeating one" (
  found: Spans,
  excused: Spans,
) {
  (deviations, excuses) = (spans_of(found), spans_of(excused))
  expect unexcused(deviations, excuses) == unexcused(deviations, excuses.reversed() + excuses)
}
