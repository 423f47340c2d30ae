// How corridors, flights and tracks may change.
part of state

inline fn corridor_rules(before: State, after: State, edit tx: Tx) {
  by_officer = after.corridors.all_changes(
    before.corridors,
    (_, _, _) => before.role_of(tx.user_id) is :officer,
  )
  kept_officer = tx.keeps_rule("only an officer records a corridor", by_officer)
  proved require kept_officer

  is_fixed = after.corridors.all_old_rows(before.corridors, _ => false)
  kept_fixed = tx.keeps_rule("a corridor never changes", is_fixed)
  proved require kept_fixed
}

inline fn flight_rules(before: State, after: State, edit tx: Tx) {
  is_officer = before.role_of(tx.user_id) is :officer
  by_officer = after.flights.all_changes(before.flights, (_, _, _) => is_officer)
  kept_officer = tx.keeps_rule("only an officer records or withdraws a flight", by_officer)
  proved require kept_officer

  is_past = after.flights.all_changes(before.flights, (_, _, new) => {
    has_flown(new else return true, tx.now)
  })

  kept_flown = tx.keeps_rule("a flight is recorded only once it has flown", is_past)
  proved require kept_flown

  is_recorded_once = after.flights.all_changes(before.flights, (id, _, new) => {
    if new is some(flight) { after.copies_of(flight).all(other => other == id) } else { true }
  })

  kept_once = tx.keeps_rule("a departure is recorded once", is_recorded_once)
  proved require kept_once

  is_unshared = after.tracks.all_changes(before.tracks, (id, _, new) => {
    if new is some(fixes) { after.twins_of(fixes).all(other => other == id) } else { true }
  })

  kept_apart = tx.keeps_rule("no two flights are in one place at one time", is_unshared)
  proved require kept_apart

  are_paired = after.flights.all_changes(
    before.flights,
    (id, _, _) => after.flights.has(id) == after.tracks.has(id),
  )
    and after.tracks.all_changes(
      before.tracks,
      (id, _, _) => after.flights.has(id) != before.flights.has(id),
    )
  kept_pairs = tx.keeps_rule("a track comes and goes with its flight", are_paired)
  proved require kept_pairs

  fits_track = after.flights.all_changes(before.flights, (id, _, new) => {
    flight = new else return true
    after.tracks.get(id) is some(fixes)
      and after.corridors.get(flight.corridor_id) is some(route)
      and flight.agrees_with(route, fixes)
  })

  kept_findings = tx.keeps_rule("a flight's findings are just what its track shows", fits_track)
  proved require kept_findings
}

fn has_flown(flight: Flight, now: Moment) -> Bool { flight.last_seen <= now + 2m }
