// A deviation is a kind of departure from the agreed route, and the seconds that it lasted.
import json { Json }

pub type Second = Moment where it.micros() % 1_000_000 == 0, "must be a whole second"

pub type Kind = off_corridor | too_low
pub Kind is Json

// It includes both `from` and `to`.
pub data Deviation { kind: Kind, from: Second, to: Second }
  where from <= to, "can't end before it begins"

pub Deviation is Json

pub spec fn Deviation.includes(self, kind: Kind, at: Second) -> Bool {
  @kind == kind and @from <= at <= @to
}

pub spec fn covers(spans: [Deviation], kind: Kind, at: Second) -> Bool {
  any span in spans { span.includes(kind, at) }
}

// Returns what's left of the deviations once the excused seconds of each kind are taken out.
pub fn unexcused(deviations: [Deviation], excused: [Deviation]) -> List<Deviation> {
  claim every kind: Kind {
    every at: Second {
      covers(result, kind, at) == (covers(deviations, kind, at) and not covers(excused, kind, at))
    }
  }

  var left: List<Deviation> = copy deviations
  for excuse in excused { left = all_without(left, excuse) }

  left
}

fn all_without(spans: [Deviation], excuse: Deviation) -> List<Deviation> {
  claim every kind: Kind {
    every at: Second {
      covers(result, kind, at) == (covers(spans, kind, at) and not excuse.includes(kind, at))
    }
  }

  spans.flat_map(span => span.without(excuse))
}

fn Deviation.without(self, excuse: Deviation) -> List<Deviation> {
  claim every kind: Kind {
    every at: Second {
      covers(result, kind, at) == (@includes(kind, at) and not excuse.includes(kind, at))
    }
  }

  if excuse.kind != @kind or excuse.to < @from or @to < excuse.from { return [self] }

  var left = List<Deviation>()
  if @from < excuse.from { left.push(Deviation { ..self, to: excuse.from - 1s }) }
  if excuse.to < @to { left.push(Deviation { ..self, from: excuse.to + 1s }) }
  left
}

// This sorts, since searching a list for each of 73,800 portions would take too long.
pub fn are_among(portions: [Deviation], spans: [Deviation]) -> Bool {
  claim result == every portion in portions { spans.has(portion) }

  sorted = spans.sorted_by(span => span.sort_key())
  portions.all(portion => is_listed(sorted, portion))
}

fn Deviation.sort_key(self) -> (Moment, Moment, Int) { (@from, @to, Int(@kind)) }

fn is_listed(sorted: [Deviation], wanted: Deviation) -> Bool {
  proved require every j in 0..sorted.size {
    every i in 0..j { sorted[i].sort_key() <= sorted[j].sort_key() }
  }

  claim result == sorted.has(wanted)

  sorted.get(sorted.partition_point(span => span.sort_key() < wanted.sort_key())) == wanted
}
