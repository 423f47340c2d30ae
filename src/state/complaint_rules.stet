// How complaints may change. One is filed, may then be settled and corrected, and may be removed.
// After the rules that several of those share, each of the first three has a function of its own.
// Each rule costs a write a pass over its rows, so all that a step may do to its row is one rule.
part of state

inline fn complaint_rules(before: State, after: State, edit tx: Tx) {
  // This also has a settlement or a correction keep the complaint's owner.
  only_own = after.complaints.all_changes(before.complaints, (_, earlier, new) => {
    (earlier?.owner else tx.user_id) == (new?.owner else tx.user_id)
  })

  kept_owners = tx.keeps_rule("a complaint is filed or removed only by its resident", only_own)
  proved require kept_owners

  leaves_cases = after.complaints.all_changes(before.complaints, (_, earlier, new) => {
    earlier is none or new is none or after.cases.all_changes(before.cases, (_, _, _) => false)
  })

  kept_cases = tx.keeps_rule("settling or correcting a complaint changes no case", leaves_cases)
  proved require kept_cases

  writer = access.writer_for(before, tx)
  settlement_rules(before, after, writer, edit tx)
  correction_rules(before, after, writer, edit tx)
  filing_rules(before, after, writer, edit tx)
}

inline fn settlement_rules(before: State, after: State, writer: Viewer, edit tx: Tx) {
  is_officer = before.role_of(tx.user_id) is :officer
  by_officer = all_edits(before, after, writer, :settlement, _ => is_officer)
  kept_officer = tx.keeps_rule("only an officer settles a complaint", by_officer)
  proved require kept_officer

  signed = Signature { member_id: tx.user_id, at: tx.now }
  adds_one =
    all_edits(before, after, writer, :settlement, it => it.added_settlement()?.signed == signed)
  kept_history =
    tx.keeps_rule("settling adds one settlement, signed at the true time, and no more", adds_one)
  proved require kept_history

  is_near = all_edits(before, after, writer, :settlement, it => {
    flight_id = it.new.settlements.last()?.flight_id else return true
    before.has_candidate(flight_id, it.new.disturbance)
  })

  kept_near = tx.keeps_rule("a complaint is settled only on one of its candidates", is_near)
  proved require kept_near
}

// Returns the settlement that it now ends with, if it's otherwise as it was, but isn't marked as
// moved.
fn Edit.added_settlement(self) -> Settlement? {
  added = try @new.settlements.last()
  keeps_the_rest = @new.settlements[..@new.settlements.size - 1] == @was.settlements
    and not @new.has_moved
    and Complaint { ..@new, settlements: @was.settlements, has_moved: @was.has_moved } == @was
  if keeps_the_rest { added } else { none }
}

inline fn correction_rules(before: State, after: State, writer: Viewer, edit tx: Tx) {
  by_resident = all_edits(before, after, writer, :correction, it => it.owner == tx.user_id)
  kept_words =
    tx.keeps_rule("only its resident changes a complaint's time, place or words", by_resident)
  proved require kept_words

  is_as_corrected = all_edits(before, after, writer, :correction, it => it.is_corrected_at(tx.now))
  kept_history = tx.keeps_rule(
    "a correction bears the true time, says whether the complaint has moved, and does no more",
    is_as_corrected,
  )
  proved require kept_history

  stays_near = all_edits(before, after, writer, :correction, it => {
    if it.new.disturbance == it.was.disturbance { return true }
    flight_id = it.new.settlements.last()?.flight_id else return true
    not before.flights.has(flight_id) or before.has_candidate(flight_id, it.new.disturbance)
  })

  kept_near = tx.keeps_rule("a correction leaves the settled flight a candidate", stays_near)
  proved require kept_near

  is_alone = all_edits(before, after, writer, :correction, it => {
    after.complaints.all_changes(before.complaints, (other, _, _) => other == it.id)
      and after.flights.all_changes(before.flights, (_, _, _) => false)
  })

  kept_others = tx.keeps_rule("a correction changes no other complaint, and no flight", is_alone)
  proved require kept_others
}

// Whether it says that it was corrected now, and whether it has moved since it was last settled,
// and otherwise differs only in its details.
fn Edit.is_corrected_at(self, now: Moment) -> Bool {
  Complaint { disturbance, description, .. } = @new
  has_moved = @was.settlements.size > 0 and (@was.has_moved or disturbance != @was.disturbance)
  @new == Complaint { ..@was, disturbance, description, corrected_at: now, has_moved }
}

inline fn filing_rules(before: State, after: State, writer: Viewer, edit tx: Tx) {
  has_no_role = before.role_of(tx.user_id) is :resident
  is_as_filed = all_filings(before, after, writer, filed => {
    filed.filed_at == tx.now
      and filed.uses_allowance == has_no_role
      and filed.settlements.is_empty()
      and filed.corrected_at is none
      and not filed.has_moved
  })

  kept_marks = tx.keeps_rule(
    "a new complaint says when it was filed, and whether with no role, and has no history",
    is_as_filed,
  )
  proved require kept_marks

  filed_today =
    after.complaints.all_by(it => it.filing).under(tx.user_id).after((tx.user_id, tx.now - 24h))
  tx.guard_rule(
    "a resident files at most 500 complaints a day",
    after.complaints.size() <= before.complaints.size() or filed_today.count() <= 500,
    message: "You have filed 500 complaints in the last 24 hours.",
  )

  is_within = all_filings(before, after, writer, _ => {
    not has_no_role or after.counted_complaints(tx.now).size <= 2000
  })

  kept_allowance = tx.keeps_rule("members with no role share 2,000 complaints a day", is_within)
  proved require kept_allowance

  if not tx.skips_proof {
    // Settling or correcting a complaint doesn't change whether it counts, or from when.
    prove every id: Text {
      if before.complaints.row(id) is not none and after.complaints.row(id) is not none {
        after.counts_from(id) == before.counts_from(id)
      }
    }

    proof filing_floods_no_day(before, after, tx.now, after.counted_complaints(tx.now))
    proved require if before.no_day_is_flooded() { after.no_day_is_flooded() }
  }
}

// Whether this holds of each complaint that the change adds. The writer has to be able to read it.
inline fn all_filings(
  before: State,
  after: State,
  writer: Viewer,
  holds: fn(Complaint) -> Bool,
) -> Bool {
  after.complaints.all_changes(before.complaints, (_, earlier, new) => {
    if earlier is not none { return true }
    holds(writer.read_complaint(new else return true) else return false)
  })
}

// A stored complaint, as it was before a change and as it is after.
data Edit { id: Str, owner: Str, was: read Complaint, new: read Complaint }

// Every edit is one of these, so none escapes the rules.
type EditKind = settlement | correction

fn Edit.kind(self) -> EditKind {
  if @new.settlements.size == @was.settlements.size { :correction } else { :settlement }
}

// Whether this holds of each of the change's edits of one kind. The writer has to be able to read
// what they edit.
inline fn all_edits(
  before: State,
  after: State,
  writer: Viewer,
  kind: EditKind,
  holds: fn(Edit) -> Bool,
) -> Bool {
  after.complaints.all_changes(before.complaints, (id, earlier, later) => {
    (stored, replacement) = (earlier else return true, later else return true)
    was = writer.read_complaint(stored) else return false
    new = writer.read_complaint(replacement) else return false
    change = Edit { id, owner: stored.owner, was, new }
    change.kind() != kind or holds(change)
  })
}
