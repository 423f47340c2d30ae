// The stored data, and the rules that every change to it follows.
part state/indexes, state/queries, state/invariants, proofs/state

import server/private_rows { Private }
import server/saved_state { Tx }
import server/store
import ./access
import ./case as cases { Case, Signature, Statement }
import ./deviation { Kind, Second }
import ./complaint { Complaint, Disturbance, Settlement }
import ./corridor { Corridor }
import ./findings
import ./flight { Flight }
import ./matching { Departure, Match }
import ./role { Role }
import ./track { Fix, Track, longest_track }

// The role in server/members of those who hand out this app's roles.
pub const admin_role = 1

pub type State {
  pub roles: store.Table<Text, Role> = store.Table(),  // By member. Residents have no row.
  pub corridors: store.Table<Text, Corridor> = store.Table(),
  pub flights: store.Table<Text, Flight, store.InMemory, FlightIndexes> = store.Table(),
  pub tracks: store.Table<Text, Track, store.OnDisk> = store.Table(),               // By flight.
  pub cases: store.Table<Text, Case, store.InMemory, CaseIndexes> = store.Table(),  // By flight.
  pub complaints: store.Table<Text, Private<Complaint>, store.InMemory, ComplaintIndexes> =
    store.Table(),
}

pub State is store.Tables

pub const database = saved_state.Database<State>.new()

// Other writers wait for a change, so one removes no more complaints than this.
const removal_batch = 1000

// Deletes some of what's kept about a member who has left, and returns whether there may be more.
// The library calls it as that member.
pub fn State.remove_member(edit self, edit tx: Tx, _member_id: Str) -> Bool {
  // A new table won't compile until it's listed here.
  State { roles: _, corridors: _, flights: _, tracks: _, cases: _, complaints: _ } = self
  @roles.remove(tx.user_id)
  ids = @complaints.all_with_key(it => it.resident, tx.user_id).limit(removal_batch).keys()
  for id in ids { @complaints.remove(id) }

  ids.size == removal_batch
}

pub State is saved_state.Stored {
  keeps_members = true

  fn rules(before: State, after: State, edit tx: Tx) {
    // A new table won't compile until it's listed here.
    State { roles: _, corridors: _, flights: _, tracks: _, cases: _, complaints: _ } = after
    role_rules(before, after, edit tx)
    corridor_rules(before, after, edit tx)
    flight_rules(before, after, edit tx)
    complaint_rules(before, after, edit tx)
    settlement_rules(before, after, edit tx)
    correction_rules(before, after, edit tx)
    history_rules(before, after, edit tx)

    // Any earlier, the facts from these two slow the proofs above.
    allowance_rules(before, after, edit tx)
    review_rules(before, after, edit tx)
    case_rules(before, after, edit tx)

    // A case is keyed by its flight, so these three leave no way to a second penalty.
    none_removed = after.cases.all_changes(before.cases, (_, _, new) => new is not none)
    kept_cases = tx.keeps_rule("a case is never removed", none_removed)
    proved require kept_cases

    is_final = after.cases.all_old_rows(before.cases, case => case.ruling is none)
    kept_final = tx.keeps_rule("a case never changes once it's ruled on", is_final)
    proved require kept_final

    evidence_is_fixed = after.flights.all_changes(
      before.flights,
      (id, earlier, _) => earlier is none or not after.cases.has(id),
    )
    kept_evidence = tx.keeps_rule("a flight that has a case never changes", evidence_is_fixed)
    proved require kept_evidence

    if not tx.skips_proof {
      proved require if before.rests_on_tracks() { after.rests_on_tracks() }
    }
  }
}

// These are inline so that each `proved require` is proved where a change is made.
inline fn role_rules(before: State, after: State, edit tx: Tx) {
  by_admin = after.roles.all_changes(before.roles, (member_id, _, new_role) => {
    tx.role >= admin_role or (new_role is none and member_id == tx.user_id)
  })

  kept_roles = tx.keeps_rule("only an admin gives a role, or takes away someone else's", by_admin)
  proved require kept_roles
}

inline fn corridor_rules(before: State, after: State, edit tx: Tx) {
  by_officer = after.corridors.all_changes(
    before.corridors,
    (_, _, _) => before.role_of(tx.user_id) is :officer,
  )
  kept_officer = tx.keeps_rule("only an officer records a corridor", by_officer)
  proved require kept_officer

  is_fixed = after.corridors.all_old_rows(before.corridors, _ => false)
  kept_fixed = tx.keeps_rule("a corridor never changes", is_fixed)
  proved require kept_fixed
}

inline fn flight_rules(before: State, after: State, edit tx: Tx) {
  is_officer = before.role_of(tx.user_id) is :officer
  by_officer = after.flights.all_changes(before.flights, (_, _, _) => is_officer)
  kept_officer = tx.keeps_rule("only an officer records or withdraws a flight", by_officer)
  proved require kept_officer

  is_past = after.flights.all_changes(before.flights, (_, _, new) => {
    has_flown(new else return true, tx.now)
  })

  kept_flown = tx.keeps_rule("a flight is recorded only once it has flown", is_past)
  proved require kept_flown

  is_recorded_once = after.flights.all_changes(before.flights, (id, _, new) => {
    if new is some(flight) { after.copies_of(flight).all(other => other == id) } else { true }
  })

  kept_once = tx.keeps_rule("a departure is recorded once", is_recorded_once)
  proved require kept_once

  is_unshared = after.tracks.all_changes(before.tracks, (id, _, new) => {
    if new is some(fixes) { after.twins_of(fixes).all(other => other == id) } else { true }
  })

  kept_apart = tx.keeps_rule("no two flights are in one place at one time", is_unshared)
  proved require kept_apart

  are_paired = after.flights.all_changes(
    before.flights,
    (id, _, _) => after.flights.has(id) == after.tracks.has(id),
  )
    and after.tracks.all_changes(
      before.tracks,
      (id, _, _) => after.flights.has(id) != before.flights.has(id),
    )
  kept_pairs = tx.keeps_rule("a track comes and goes with its flight", are_paired)
  proved require kept_pairs

  fits_track = after.flights.all_changes(before.flights, (id, _, new) => {
    flight = new else return true
    after.tracks.get(id) is some(fixes)
      and after.corridors.get(flight.corridor_id) is some(route)
      and flight.agrees_with(route, fixes)
  })

  kept_findings = tx.keeps_rule("a flight's findings are just what its track shows", fits_track)
  proved require kept_findings
}

fn has_flown(flight: Flight, now: Moment) -> Bool { flight.last_seen <= now + 2m }

inline fn complaint_rules(before: State, after: State, edit tx: Tx) {
  // An edit keeps its owner. `settlement_rules` and `correction_rules` say who may make one.
  only_own = after.complaints.all_changes(before.complaints, (_, earlier, new) => {
    (earlier?.owner else tx.user_id) == (new?.owner else tx.user_id)
  })

  kept_owners = tx.keeps_rule("a complaint is filed or removed only by its resident", only_own)
  proved require kept_owners

  filed_today =
    after.complaints.all_by(it => it.filing).under(tx.user_id).after((tx.user_id, tx.now - 24h))
  tx.guard_rule(
    "a resident files at most 500 complaints a day",
    after.complaints.size() <= before.complaints.size() or filed_today.count() <= 500,
    message: "You have filed 500 complaints in the last 24 hours.",
  )
}

inline fn allowance_rules(before: State, after: State, edit tx: Tx) {
  writer = access.writer_for(before, tx)
  has_no_role = before.role_of(tx.user_id) is :resident
  is_marked = after.complaints.all_changes(before.complaints, (_, earlier, new) => {
    if earlier is not none { return true }  // `history_rules` keeps both as they were.
    writer.read_complaint(new else return true) is some(filed)
      and filed.filed_at == tx.now
      and filed.uses_allowance == has_no_role
  })

  kept_marks =
    tx.keeps_rule("a complaint says when it was filed, and whether with no role", is_marked)
  proved require kept_marks

  is_within = after.complaints.all_changes(before.complaints, (_, earlier, _) => {
    earlier is not none or not has_no_role or after.counted_complaints(tx.now).size <= 2000
  })

  kept_allowance = tx.keeps_rule("members with no role share 2,000 complaints a day", is_within)
  proved require kept_allowance

  if not tx.skips_proof {
    // Settling or correcting a complaint doesn't change whether it counts, or from when.
    prove every id: Text {
      if before.complaints.row(id) is not none and after.complaints.row(id) is not none {
        after.counts_from(id) == before.counts_from(id)
      }
    }

    proof filing_floods_no_day(before, after, tx.now, after.counted_complaints(tx.now))
    proved require if before.no_day_is_flooded() { after.no_day_is_flooded() }
  }
}

inline fn settlement_rules(before: State, after: State, edit tx: Tx) {
  writer = access.writer_for(before, tx)
  is_officer = before.role_of(tx.user_id) is :officer
  by_officer = after.complaints.all_changes(before.complaints, (_, earlier, new) => {
    complaint = writer.read_complaint(new else return true) else return false
    stored = earlier else return complaint.settlements.is_empty()
    was = writer.read_complaint(stored) else return false
    is_officer or complaint.settlements.size == was.settlements.size
  })

  kept_officer = tx.keeps_rule("only an officer settles a complaint, once it's filed", by_officer)
  proved require kept_officer

  is_near = after.complaints.all_changes(before.complaints, (_, earlier, new) => {
    was = writer.read_complaint(earlier else return true) else return false
    complaint = writer.read_complaint(new else return true) else return false
    if complaint.settlements.size == was.settlements.size { return true }  // It's a correction.
    flight_id = complaint.settlements.last()?.flight_id else return true
    before.has_candidate(flight_id, complaint.disturbance)
  })

  kept_near = tx.keeps_rule("a complaint is settled only on one of its candidates", is_near)
  proved require kept_near

  leaves_cases = after.complaints.all_changes(before.complaints, (_, earlier, new) => {
    earlier is none or new is none or after.cases.all_changes(before.cases, (_, _, _) => false)
  })

  kept_cases = tx.keeps_rule("settling or correcting a complaint changes no case", leaves_cases)
  proved require kept_cases
}

inline fn correction_rules(before: State, after: State, edit tx: Tx) {
  writer = access.writer_for(before, tx)
  by_resident = after.complaints.all_changes(before.complaints, (_, earlier, new) => {
    stored = earlier else return true
    was = writer.read_complaint(stored) else return false
    complaint = writer.read_complaint(new else return true) else return false
    stored.owner == tx.user_id
      or (complaint.disturbance == was.disturbance
        and complaint.description == was.description
        and complaint.corrected_at == was.corrected_at)
  })

  kept_words =
    tx.keeps_rule("only its resident changes a complaint's time, place or words", by_resident)
  proved require kept_words

  stays_near = after.complaints.all_changes(before.complaints, (_, earlier, new) => {
    was = writer.read_complaint(earlier else return true) else return false
    complaint = writer.read_complaint(new else return true) else return false
    if complaint.disturbance == was.disturbance { return true }
    flight_id = complaint.settlements.last()?.flight_id else return true
    not before.flights.has(flight_id) or before.has_candidate(flight_id, complaint.disturbance)
  })

  kept_near = tx.keeps_rule("a correction leaves the settled flight a candidate", stays_near)
  proved require kept_near

  is_alone = after.complaints.all_changes(before.complaints, (id, earlier, new) => {
    was = writer.read_complaint(earlier else return true) else return false
    complaint = writer.read_complaint(new else return true) else return false
    if complaint.settlements.size != was.settlements.size { return true }  // It's a settlement.
    after.complaints.all_changes(before.complaints, (other, _, _) => other == id)
      and after.flights.all_changes(before.flights, (_, _, _) => false)
  })

  kept_others = tx.keeps_rule("a correction changes no other complaint, and no flight", is_alone)
  proved require kept_others
}

inline fn review_rules(before: State, after: State, edit tx: Tx) {
  writer = access.writer_for(before, tx)
  is_marked = after.complaints.all_changes(before.complaints, (_, earlier, new) => {
    complaint = writer.read_complaint(new else return true) else return false
    was = writer.read_complaint(earlier else return not complaint.has_moved) else return false
    keeps_settlement = 0 < was.settlements.size == complaint.settlements.size
    complaint.has_moved
      == (keeps_settlement and (was.has_moved or complaint.disturbance != was.disturbance))
  })

  kept_marks =
    tx.keeps_rule("a complaint says whether it has moved since it was last settled", is_marked)
  proved require kept_marks
}

// The other rules rely on this one, when they tell the two kinds of edit by counting settlements.
// It leaves `has_moved` to `review_rules`.
inline fn history_rules(before: State, after: State, edit tx: Tx) {
  writer = access.writer_for(before, tx)
  signed = Signature { member_id: tx.user_id, at: tx.now }
  is_one_step = after.complaints.all_changes(before.complaints, (_, earlier, new) => {
    complaint = writer.read_complaint(new else return true) else return false
    was = writer.read_complaint(earlier else return complaint.corrected_at is none)
      else return false
    added_settlement(was, complaint)?.signed == signed or is_correction(was, complaint, tx.now)
  })

  kept_history = tx.keeps_rule(
    "a complaint changes only by a signed settlement or a correction, each at the true time",
    is_one_step,
  )
  proved require kept_history
}

// Returns the settlement that `new` ends with, if it's otherwise the same as `earlier`.
fn added_settlement(earlier: Complaint, new: Complaint) -> Settlement? {
  added = try new.settlements.last()
  keeps_the_rest = new.settlements[..new.settlements.size - 1] == earlier.settlements
    and Complaint { ..new, settlements: earlier.settlements, has_moved: earlier.has_moved }
      == earlier
  if keeps_the_rest { added } else { none }
}

// Whether `new` says that it was corrected now, and otherwise differs only in its details.
fn is_correction(earlier: Complaint, new: Complaint, now: Moment) -> Bool {
  Complaint { disturbance, description, has_moved, .. } = new
  new == Complaint { ..earlier, disturbance, description, corrected_at: now, has_moved }
}

inline fn case_rules(before: State, after: State, edit tx: Tx) {
  by_right_party = after.cases.all_changes(before.cases, (_, earlier, new) => {
    is_own_step(before.role_of(tx.user_id), earlier, new else return true)
  })

  kept_parties =
    tx.keeps_rule("each step of a case is taken once, by those whose job it is", by_right_party)
  proved require kept_parties

  // The 14 days to reply are counted between two signatures, so neither may be misdated.
  is_signed = after.cases.all_changes(before.cases, (_, earlier, new) => {
    are_new_steps_signed(
      Signature { member_id: tx.user_id, at: tx.now },
      earlier,
      new else return true,
    )
  })

  kept_signatures = tx.keeps_rule("each step of a case says who took it, and when", is_signed)
  proved require kept_signatures

  // A statement that an earlier release took may break this, and its case still goes on.
  is_timely = after.cases.all_changes(before.cases, (id, earlier, new) => {
    case = new else return true
    flight = after.flights.get(id) else return false
    (case.reply == earlier?.reply or is_about_flight(case.reply, flight))
      and (case.confirmation == earlier?.confirmation or is_about_flight(case.confirmation, flight))
  })

  kept_excuses = tx.keeps_rule("an excuse that misses its flight is never taken", is_timely)
  proved require kept_excuses

  // This holds only if the case fitted before, so it's proved through `rests_on_tracks`.
  fits_flight = after.cases.all_changes(before.cases, (id, _, new) => {
    case = new else return true
    after.flights.get(id) is some(flight)
      and case.airline == flight.airline
      and case.deviations == flight.deviations()
  })

  tx.guard_rule("a case is about just what its flight's track showed", fits_flight)

  // An earlier release may have recorded the flight, and judged its track differently.
  is_current = after.cases.all_changes(
    before.cases,
    (id, earlier, _) => earlier is not none or after.would_record(id, tx.now),
  )
  tx.guard_rule(
    "a case opens only on a flight that would be recorded the same way now",
    is_current,
    message: "That flight was recorded under older rules. Withdraw it, and supply its track again.",
  )
}

fn is_about_flight(statement: Statement?, flight: Flight) -> Bool {
  made = statement else return true
  made.excuses.all(excuse => flight.overlaps(excuse.covers))
}

fn State.would_record(self, flight_id: Str, now: Moment) -> Bool {
  @flights.get(flight_id) is some(flight)
    and has_flown(flight, now)
    and @tracks.get(flight_id) is some(fixes)
    and @corridors.get(flight.corridor_id) is some(route)
    and flight.agrees_with(route, fixes)
    and @twins_of(fixes).all(other => other == flight_id)
}

// Whether someone in this role may have made `new` from `earlier`, which is none for a new case.
fn is_own_step(role: Role, earlier: Case?, new: Case) -> Bool {
  was = earlier else return role is :officer and new.reply is none and new.confirmation is none
  is_its_airline = role is :airline(employer) and employer.airline == was.airline
  new.opened == was.opened
    and (new.reply == was.reply or (was.reply is none and is_its_airline))
    and (new.confirmation == was.confirmation
      or (was.confirmation is none and role is :air_traffic))
    and (new.ruling == was.ruling or role is :panel)
}

fn are_new_steps_signed(signed: Signature, earlier: Case?, new: Case) -> Bool {
  was = earlier else return new.opened == signed
  (new.reply == was.reply or new.reply?.signed == signed)
    and (new.confirmation == was.confirmation or new.confirmation?.signed == signed)
    and (new.ruling == was.ruling or new.ruling?.signed == signed)
}
