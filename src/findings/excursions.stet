// Finds where a flight was outside a corridor that still bound it.
part of findings

// Whether this fix is outside a corridor that still binds the flight.
spec fn strays(route: Corridor, fixes: [Fix], i: Int) -> Bool {
  opaque
  fixes.get(i) is some(fix)
    and not route.is_inside(fix.point())
    and shows_start(route, fixes)
    and every earlier in 0..i + 1 { not is_release(route, fixes, earlier) }
}

// Whether the finding runs from one fix to another, which both stray, as do all between them.
spec fn is_excursion(route: Corridor, fixes: [Fix], finding: Finding) -> Bool {
  Finding { deviation: found, first_fix, last_fix, low_pass } = finding
  found.kind is :off_corridor
    and low_pass is none
    and found.from == first_fix.at
    and found.to == last_fix.at
    and fixes.has(first_fix)
    and fixes.has(last_fix)
    and every i in 0..fixes.size {
      if found.from <= fixes[i].at <= found.to { strays(route, fixes, i) }
    }
}

// Whether an excursion includes this fix, and the next one too if that strays with no gap between.
spec fn takes_in(route: Corridor, fixes: [Fix], i: Int, found: Deviation) -> Bool {
  fix = fixes.get(i) else return false
  found.includes(:off_corridor, fix.at)
    and if fixes.get(i + 1) is some(next)
        and next.at - fix.at <= 15s
        and strays(route, fixes, i + 1) {
          next.at <= found.to
        }
}

spec fn has_every_excursion(route: Corridor, fixes: [Fix], found: [Finding]) -> Bool {
  every i in 0..fixes.size {
    if strays(route, fixes, i) {
      any finding in found { takes_in(route, fixes, i, finding.deviation) }
    }
  }
}

fn excursions(route: Corridor, fixes: Track) -> List<Finding> {
  claim every finding in result { avoids_gaps(fixes, finding.deviation) }
  claim every finding in result { is_excursion(route, fixes, finding) }
  claim has_every_excursion(route, fixes, result)

  proof track.is_in_order(fixes, fixes.size)
  released = if is_seen_late(route, fixes[0]) { 0 } else { count_bound_fixes(route, fixes) }
  is_astray = List.filled_by(fixes.size, i => i < released and not route.contains(fixes[i].point()))
  prove every i in 0..fixes.size { is_astray[i] == strays(route, fixes, i) }
  runs(fixes, is_astray).map(run => {
    (first_fix, last_fix) = (fixes[run.first], fixes[run.last])
    Finding {
      deviation: Deviation { kind: :off_corridor, from: first_fix.at, to: last_fix.at },
      first_fix,
      last_fix,
    }
  })
}

// Consecutive fixes, by their positions in the track.
data Run { first: Size, last: Size }

spec fn is_unbroken(fixes: [Fix], is_astray: [Bool], run: Run) -> Bool {
  run.first <= run.last < min(fixes.size, is_astray.size)
    and (every i in run.first..run.last + 1 { is_astray[i] })
    and every i in run.first + 1..run.last + 1 { fixes[i].at - fixes[i - 1].at <= 15s }
}

// Groups the fixes that are astray. A gap ends a run, since the flight may have come back unseen.
fn runs(fixes: [Fix], is_astray: [Bool]) -> List<Run> {
  require is_astray.size == fixes.size
  claim every run in result { is_unbroken(fixes, is_astray, run) }
  claim every run in result {
    not is_unbroken(fixes, is_astray, Run { first: run.last, last: run.last + 1 })
  }

  claim every i in 0..fixes.size {
    if is_astray[i] {
      any run in result { run.first <= i <= run.last }
    }
  }

  var found = List<Run>(), first: Size = 0
  for i in 0..fixes.size {
    invariant first == i
      or (i < fixes.size and is_unbroken(fixes, is_astray, Run { first, last: i }))
    invariant every done in 0..first {
      if is_astray[done] {
        any run in found { run.first <= done <= run.last }
      }
    }

    if i + 1 < fixes.size
        and is_astray[i]
        and is_astray[i + 1]
        and not is_gap(fixes[i], fixes[i + 1]) {
      continue
    }

    if is_astray[i] { found.push(Run { first, last: i }) }
    first = i + 1
  }

  found
}
