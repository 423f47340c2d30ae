// A flight's case: the airline replies, air traffic confirms what was excused, and the panel rules
// on the rest. Only this module can make or change a Case.
import json { Json }
import server/store
import ./deviation { Deviation, Kind, Second, covers }
import ./role { AirlineCode }

pub type Cause = instruction | weather
pub Cause is Json

pub data Excuse { cause: Cause, covers: Deviation }
pub Excuse is Json

pub type Excuses = List<Excuse> where it.size <= 50
pub type Prose = Text where it.size <= 8000 and not it.is_blank(), "must be 1 to 8000 bytes"

pub data Signature { member_id: Text, at: Moment }

// An airline's excuses are only claimed. Those in air traffic's statement are confirmed.
pub data Statement { signed: Signature, text: Prose, excuses: Excuses }

pub type Money = Decimal(2)
pub type Penalty = Money where it > 0

// The unexcused portions that it doesn't uphold are dismissed.
pub data Ruling { signed: Signature, reasons: Prose, upheld: List<Deviation>, penalty: Penalty? }

pub type Stage =
  | awaiting_reply
  | awaiting_confirmation
  | awaiting_ruling
  | excused
  | dismissed
  | upheld

pub Stage is Json

pub type Refusal = no_deviation | wrong_stage(Stage) | no_such_portion | penalty_without_breach

const reply_period = 336h  // 14 days

pub type Case {
  pub readonly airline: AirlineCode,
  pub readonly opened: Signature,
  pub readonly deviations: List<Deviation>,
  pub readonly unexcused: List<Deviation>,
  pub readonly reply: Statement? = none,
  pub readonly confirmation: Statement? = none,
  pub readonly ruling: Ruling? = none,
}
  // Nothing is excused until air traffic confirms it.
  claim if @confirmation is none { @unexcused == @deviations }
  // The airline has its chance to reply before the case goes on.
  claim if @confirmation is some(confirmed) {
    @reply is not none or confirmed.signed.at >= @opened.at + 336h
  }
  claim if @ruling is not none { @confirmation is not none }
  claim if @ruling is some(ruled) and ruled.penalty is not none { not ruled.upheld.is_empty() }
  claim if @ruling is some(ruled) {
    every portion in ruled.upheld { @unexcused.has(portion) }
  }
  // An excuse takes out just the seconds and the kind that it covers.
  claim every kind: Kind {
    every at: Second {
      covers(@unexcused, kind, at)
        == (covers(@deviations, kind, at) and not is_excused(@confirmation, kind, at))
    }
  }
  // No airline is held to a second when it didn't deviate, or was excused.
  claim if @ruling is some(ruled) {
    every kind: Kind {
      every at: Second {
        if covers(ruled.upheld, kind, at) {
          covers(@deviations, kind, at) and not is_excused(@confirmation, kind, at)
        }
      }
    }
  }

pub Case is store.Row

pub spec fn is_excused(confirmation: Statement?, kind: Kind, at: Second) -> Bool {
  confirmation is some(confirmed)
    and any excuse in confirmed.excuses { excuse.covers.includes(kind, at) }
}

pub fn open(airline: AirlineCode, deviations: [Deviation], opened: Signature) -> Case {
  claim succeeds == not deviations.is_empty()
  claim if succeeds {
    result.deviations == deviations and result.confirmation is none
  }

  if deviations.is_empty() { fail Refusal.no_deviation }
  Case { airline, opened, deviations, unexcused: deviations }
}

pub fn Case.reply_due(self) -> Moment { @opened.at + reply_period }

pub fn Case.stage(self, now: Moment) -> Stage {
  if @ruling is some(ruled) {
    return if ruled.upheld.is_empty() { :dismissed } else { :upheld }
  }

  if @confirmation is not none {
    return if @unexcused.is_empty() { :excused } else { :awaiting_ruling }
  }

  if @reply is none and now < @reply_due() { :awaiting_reply } else { :awaiting_confirmation }
}

// A late reply is still taken, as long as the case hasn't gone on without it.
pub fn Case.add_reply(edit self, take statement: Statement) {
  claim succeeds == ((old @reply) is none and @confirmation is none)
  claim @unexcused == old @unexcused
  claim if succeeds { @reply == old statement }

  if @reply is not none or @confirmation is not none {
    fail Refusal.wrong_stage(@stage(statement.signed.at))
  }

  @reply = statement
}

pub fn Case.confirm(edit self, statement: Statement) {
  claim succeeds == ((old self).stage(statement.signed.at) is :awaiting_confirmation)
  claim if succeeds { @confirmation == statement }
  claim if succeeds {
    every kind: Kind {
      every at: Second {
        covers(@unexcused, kind, at)
          == (covers(@deviations, kind, at)
            and not any excuse in statement.excuses { excuse.covers.includes(kind, at) })
      }
    }
  }

  @check_stage(:awaiting_confirmation, statement.signed.at)
  @unexcused = left_by(statement, @deviations)
  @confirmation = statement
}

fn left_by(confirmed: Statement, deviations: [Deviation]) -> List<Deviation> {
  deviation.unexcused(deviations, confirmed.excuses.map(excuse => excuse.covers))
}

// The panel names the portions that it upholds by their positions in `unexcused`.
pub fn Case.rule(
  edit self,
  signed: Signature,
  reasons: Prose,
  positions: [Int],
  penalty: Penalty?,
) {
  claim succeeds
    == ((old @ruling) is none
      and @confirmation is not none
      and not @unexcused.is_empty()
      and (every position in positions { 0 <= position < @unexcused.size })
      and (penalty is none or not positions.is_empty()))
  claim @unexcused == old @unexcused
  claim if succeeds {
    @ruling is some(ruled)
      and ruled.penalty == penalty
      and ruled.signed == signed
      and (every position in positions { ruled.upheld.has(@unexcused[position]) })
      and every portion in ruled.upheld {
        any position in positions { @unexcused[position] == portion }
      }
  }

  @check_stage(:awaiting_ruling, signed.at)
  var upheld = List<Deviation>()
  named = Set.of(positions).keys().sorted()
  for done, position in named {
    invariant upheld.size == done and every i in 0..done { @unexcused.get(named[i]) == upheld[i] }

    upheld.push(@unexcused.get(position) else fail Refusal.no_such_portion)
  }

  if penalty is not none and upheld.is_empty() { fail Refusal.penalty_without_breach }
  @ruling = Ruling { signed, reasons, upheld, penalty }
}

fn Case.check_stage(self, needed: Stage, now: Moment) {
  if @stage(now) != needed { fail Refusal.wrong_stage(@stage(now)) }
}

// A Case as it's saved. Its claims are about every second, so they can't be tested as they're
// written.
data SavedCase {
  airline: AirlineCode,
  opened: Signature,
  deviations: List<Deviation>,
  unexcused: List<Deviation>,
  reply: Statement? = none,
  confirmation: Statement? = none,
  ruling: Ruling? = none,
}

pub Case is StandIn {
  fn stand_in(self) -> SavedCase {
    Case { airline, opened, deviations, unexcused, reply, confirmation, ruling } = self
    SavedCase { airline, opened, deviations, unexcused, reply, confirmation, ruling }
  }

  rejection = "must follow from its steps"

  fn from_stand_in(take saved: SavedCase) -> Case? {
    SavedCase { airline, opened, deviations, unexcused, reply, confirmation, ruling } = take saved
    if confirmation is some(confirmed) {
      if reply is none and confirmed.signed.at < opened.at + reply_period { return none }
      if unexcused != left_by(confirmed, deviations) { return none }
    } else if unexcused != deviations or ruling is not none {
      return none
    }

    if ruling is some(ruled) {
      if ruled.penalty is not none and ruled.upheld.is_empty() { return none }
      if not deviation.are_among(ruled.upheld, unexcused) { return none }
    }

    Case { airline, opened, deviations, unexcused, reply, confirmation, ruling }
  }
}
