// How complaints may change.
part of state

inline fn complaint_rules(before: State, after: State, edit tx: Tx) {
  // An edit keeps its owner. `settlement_rules` and `correction_rules` say who may make one.
  only_own = after.complaints.all_changes(before.complaints, (_, earlier, new) => {
    (earlier?.owner else tx.user_id) == (new?.owner else tx.user_id)
  })

  kept_owners = tx.keeps_rule("a complaint is filed or removed only by its resident", only_own)
  proved require kept_owners

  filed_today =
    after.complaints.all_by(it => it.filing).under(tx.user_id).after((tx.user_id, tx.now - 24h))
  tx.guard_rule(
    "a resident files at most 500 complaints a day",
    after.complaints.size() <= before.complaints.size() or filed_today.count() <= 500,
    message: "You have filed 500 complaints in the last 24 hours.",
  )
}

inline fn allowance_rules(before: State, after: State, edit tx: Tx) {
  writer = access.writer_for(before, tx)
  has_no_role = before.role_of(tx.user_id) is :resident
  is_marked = after.complaints.all_changes(before.complaints, (_, earlier, new) => {
    if earlier is not none { return true }  // `history_rules` keeps both as they were.
    writer.read_complaint(new else return true) is some(filed)
      and filed.filed_at == tx.now
      and filed.uses_allowance == has_no_role
  })

  kept_marks =
    tx.keeps_rule("a complaint says when it was filed, and whether with no role", is_marked)
  proved require kept_marks

  is_within = after.complaints.all_changes(before.complaints, (_, earlier, _) => {
    earlier is not none or not has_no_role or after.counted_complaints(tx.now).size <= 2000
  })

  kept_allowance = tx.keeps_rule("members with no role share 2,000 complaints a day", is_within)
  proved require kept_allowance

  if not tx.skips_proof {
    // Settling or correcting a complaint doesn't change whether it counts, or from when.
    prove every id: Text {
      if before.complaints.row(id) is not none and after.complaints.row(id) is not none {
        after.counts_from(id) == before.counts_from(id)
      }
    }

    proof filing_floods_no_day(before, after, tx.now, after.counted_complaints(tx.now))
    proved require if before.no_day_is_flooded() { after.no_day_is_flooded() }
  }
}

inline fn settlement_rules(before: State, after: State, edit tx: Tx) {
  writer = access.writer_for(before, tx)
  is_officer = before.role_of(tx.user_id) is :officer
  by_officer = after.complaints.all_changes(before.complaints, (_, earlier, new) => {
    complaint = writer.read_complaint(new else return true) else return false
    stored = earlier else return complaint.settlements.is_empty()
    was = writer.read_complaint(stored) else return false
    is_officer or complaint.settlements.size == was.settlements.size
  })

  kept_officer = tx.keeps_rule("only an officer settles a complaint, once it's filed", by_officer)
  proved require kept_officer

  is_near = after.complaints.all_changes(before.complaints, (_, earlier, new) => {
    was = writer.read_complaint(earlier else return true) else return false
    complaint = writer.read_complaint(new else return true) else return false
    if complaint.settlements.size == was.settlements.size { return true }  // It's a correction.
    flight_id = complaint.settlements.last()?.flight_id else return true
    before.has_candidate(flight_id, complaint.disturbance)
  })

  kept_near = tx.keeps_rule("a complaint is settled only on one of its candidates", is_near)
  proved require kept_near

  leaves_cases = after.complaints.all_changes(before.complaints, (_, earlier, new) => {
    earlier is none or new is none or after.cases.all_changes(before.cases, (_, _, _) => false)
  })

  kept_cases = tx.keeps_rule("settling or correcting a complaint changes no case", leaves_cases)
  proved require kept_cases
}

inline fn correction_rules(before: State, after: State, edit tx: Tx) {
  writer = access.writer_for(before, tx)
  by_resident = after.complaints.all_changes(before.complaints, (_, earlier, new) => {
    stored = earlier else return true
    was = writer.read_complaint(stored) else return false
    complaint = writer.read_complaint(new else return true) else return false
    stored.owner == tx.user_id
      or (complaint.disturbance == was.disturbance
        and complaint.description == was.description
        and complaint.corrected_at == was.corrected_at)
  })

  kept_words =
    tx.keeps_rule("only its resident changes a complaint's time, place or words", by_resident)
  proved require kept_words

  stays_near = after.complaints.all_changes(before.complaints, (_, earlier, new) => {
    was = writer.read_complaint(earlier else return true) else return false
    complaint = writer.read_complaint(new else return true) else return false
    if complaint.disturbance == was.disturbance { return true }
    flight_id = complaint.settlements.last()?.flight_id else return true
    not before.flights.has(flight_id) or before.has_candidate(flight_id, complaint.disturbance)
  })

  kept_near = tx.keeps_rule("a correction leaves the settled flight a candidate", stays_near)
  proved require kept_near

  is_alone = after.complaints.all_changes(before.complaints, (id, earlier, new) => {
    was = writer.read_complaint(earlier else return true) else return false
    complaint = writer.read_complaint(new else return true) else return false
    if complaint.settlements.size != was.settlements.size { return true }  // It's a settlement.
    after.complaints.all_changes(before.complaints, (other, _, _) => other == id)
      and after.flights.all_changes(before.flights, (_, _, _) => false)
  })

  kept_others = tx.keeps_rule("a correction changes no other complaint, and no flight", is_alone)
  proved require kept_others
}

inline fn review_rules(before: State, after: State, edit tx: Tx) {
  writer = access.writer_for(before, tx)
  is_marked = after.complaints.all_changes(before.complaints, (_, earlier, new) => {
    complaint = writer.read_complaint(new else return true) else return false
    was = writer.read_complaint(earlier else return not complaint.has_moved) else return false
    keeps_settlement = 0 < was.settlements.size == complaint.settlements.size
    complaint.has_moved
      == (keeps_settlement and (was.has_moved or complaint.disturbance != was.disturbance))
  })

  kept_marks =
    tx.keeps_rule("a complaint says whether it has moved since it was last settled", is_marked)
  proved require kept_marks
}

// The other rules rely on this one, when they tell the two kinds of edit by counting settlements.
// It leaves `has_moved` to `review_rules`.
inline fn history_rules(before: State, after: State, edit tx: Tx) {
  writer = access.writer_for(before, tx)
  signed = Signature { member_id: tx.user_id, at: tx.now }
  is_one_step = after.complaints.all_changes(before.complaints, (_, earlier, new) => {
    complaint = writer.read_complaint(new else return true) else return false
    was = writer.read_complaint(earlier else return complaint.corrected_at is none)
      else return false
    added_settlement(was, complaint)?.signed == signed or is_correction(was, complaint, tx.now)
  })

  kept_history = tx.keeps_rule(
    "a complaint changes only by a signed settlement or a correction, each at the true time",
    is_one_step,
  )
  proved require kept_history
}

// Returns the settlement that `new` ends with, if it's otherwise the same as `earlier`.
fn added_settlement(earlier: Complaint, new: Complaint) -> Settlement? {
  added = try new.settlements.last()
  keeps_the_rest = new.settlements[..new.settlements.size - 1] == earlier.settlements
    and Complaint { ..new, settlements: earlier.settlements, has_moved: earlier.has_moved }
      == earlier
  if keeps_the_rest { added } else { none }
}

// Whether `new` says that it was corrected now, and otherwise differs only in its details.
fn is_correction(earlier: Complaint, new: Complaint, now: Moment) -> Bool {
  Complaint { disturbance, description, has_moved, .. } = new
  new == Complaint { ..earlier, disturbance, description, corrected_at: now, has_moved }
}
