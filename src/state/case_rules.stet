// How cases may change.
part of state

inline fn case_rules(before: State, after: State, edit tx: Tx) {
  by_right_party = after.cases.all_changes(before.cases, (_, earlier, new) => {
    is_own_step(before.role_of(tx.user_id), earlier, new else return true)
  })

  kept_parties =
    tx.keeps_rule("each step of a case is taken once, by those whose job it is", by_right_party)
  proved require kept_parties

  // The 14 days to reply are counted between two signatures, so neither may be misdated.
  is_signed = after.cases.all_changes(before.cases, (_, earlier, new) => {
    are_new_steps_signed(
      Signature { member_id: tx.user_id, at: tx.now },
      earlier,
      new else return true,
    )
  })

  kept_signatures = tx.keeps_rule("each step of a case says who took it, and when", is_signed)
  proved require kept_signatures

  // A statement that an earlier release took may break this, and its case still goes on.
  is_timely = after.cases.all_changes(before.cases, (id, earlier, new) => {
    case = new else return true
    flight = after.flights.get(id) else return false
    (case.reply == earlier?.reply or has_timely_excuses(case.reply, flight))
      and (case.confirmation == earlier?.confirmation
        or has_timely_excuses(case.confirmation, flight))
  })

  kept_excuses = tx.keeps_rule("an excuse that misses its flight is never taken", is_timely)
  proved require kept_excuses

  // This holds only if the case fitted before, so it's proved through `rests_on_tracks`.
  fits_flight = after.cases.all_changes(before.cases, (id, _, new) => {
    case = new else return true
    after.flights.get(id) is some(flight)
      and case.airline == flight.airline
      and case.deviations == flight.deviations()
  })

  tx.guard_rule("a case is about just what its flight's track showed", fits_flight)

  // An earlier release may have recorded the flight, and judged its track differently.
  is_current = after.cases.all_changes(
    before.cases,
    (id, earlier, _) => earlier is not none or after.would_record(id, tx.now),
  )
  tx.guard_rule(
    "a case opens only on a flight that would be recorded the same way now",
    is_current,
    message: "That flight was recorded under older rules. Withdraw it, and supply its track again.",
  )

  // A case is keyed by its flight, so these three leave no way to a second penalty.
  none_removed = after.cases.all_changes(before.cases, (_, _, new) => new is not none)
  kept_cases = tx.keeps_rule("a case is never removed", none_removed)
  proved require kept_cases

  is_final = after.cases.all_old_rows(before.cases, case => case.ruling is none)
  kept_final = tx.keeps_rule("a case never changes once it's ruled on", is_final)
  proved require kept_final

  evidence_is_fixed = after.flights.all_changes(
    before.flights,
    (id, earlier, _) => earlier is none or not after.cases.has(id),
  )
  kept_evidence = tx.keeps_rule("a flight that has a case never changes", evidence_is_fixed)
  proved require kept_evidence
}

// Whether someone in this role may have made `new` from `earlier`, which is none for a new case.
fn is_own_step(role: Role, earlier: Case?, new: Case) -> Bool {
  was = earlier else return role is :officer and new.reply is none and new.confirmation is none
  is_its_airline = role is :airline(employer) and employer.airline == was.airline
  new.opened == was.opened
    and (new.reply == was.reply or (was.reply is none and is_its_airline))
    and (new.confirmation == was.confirmation
      or (was.confirmation is none and role is :air_traffic))
    and (new.ruling == was.ruling or role is :panel)
}

fn are_new_steps_signed(signed: Signature, earlier: Case?, new: Case) -> Bool {
  was = earlier else return new.opened == signed
  (new.reply == was.reply or new.reply?.signed == signed)
    and (new.confirmation == was.confirmation or new.confirmation?.signed == signed)
    and (new.ruling == was.ruling or new.ruling?.signed == signed)
}

// Whether each of its excuses shares some time with the flight.
fn has_timely_excuses(statement: Statement?, flight: Flight) -> Bool {
  made = statement else return true
  made.excuses.all(excuse => flight.overlaps(excuse.covers))
}

fn State.would_record(self, flight_id: Str, now: Moment) -> Bool {
  @flights.get(flight_id) is some(flight)
    and has_flown(flight, now)
    and @tracks.get(flight_id) is some(fixes)
    and @corridors.get(flight.corridor_id) is some(route)
    and flight.agrees_with(route, fixes)
    and @twins_of(fixes).all(other => other == flight_id)
}
