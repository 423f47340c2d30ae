// A case as it's shown to those who take part in it.
import json { Json }
import /src/case { Case, Excuse, Penalty, Ruling, Stage, Statement }
import /src/deviation { Deviation }

data StatementView { member_id: Text, at: Moment, text: Text, excuses: List<Excuse> }

data RulingView {
  member_id: Text,
  at: Moment,
  reasons: Text,
  upheld: List<Deviation>,
  penalty: Penalty?,
}

RulingView is Json { writes_null = true }

pub type CaseView {
  flight_id: Text,
  airline: Text,
  stage: Stage,
  opened_by: Text,
  opened_at: Moment,
  reply_due: Moment,
  deviations: List<Deviation>,
  unexcused: List<Deviation>,
  reply: StatementView?,
  confirmation: StatementView?,
  ruling: RulingView?,
}

pub CaseView is Json { writes_null = true }

pub fn view(flight_id: Str, case: Case, now: Moment) -> CaseView {
  CaseView {
    flight_id,
    airline: case.airline,
    stage: case.stage(now),
    opened_by: case.opened.member_id,
    opened_at: case.opened.at,
    reply_due: case.reply_due(),
    deviations: case.deviations,
    unexcused: case.unexcused,
    reply: case.reply.map(statement_view),
    confirmation: case.confirmation.map(statement_view),
    ruling: case.ruling.map(ruling_view),
  }
}

fn statement_view(statement: Statement) -> StatementView {
  Statement { signed, text, excuses } = statement
  StatementView { member_id: signed.member_id, at: signed.at, text, excuses }
}

fn ruling_view(ruling: Ruling) -> RulingView {
  Ruling { signed, reasons, upheld, penalty } = ruling
  RulingView { member_id: signed.member_id, at: signed.at, reasons, upheld, penalty }
}
