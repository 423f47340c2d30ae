// A case is found by its flight, so a flight can have only one.
import error
import json { Json }
import server/http { Created, Reply, Request, Response, SignedIn }
import server/saved_state { Tx }
import server/verbs { Verbs }
import /src/access
import /src/case as cases {
  Case, Excuse, Excuses, Penalty, Prose, Refusal, Signature, Stage, Statement,
}
import /src/state { database }
import ./case_views { CaseView, view }
import ./paging { Page, Wanted }
import ./times { is_sendable }

pub fn add_routes(edit router: http.Router<Text>) {
  router.read("GET /cases", list)
  router.read("GET /flights/:id/case", show)
  router.write("POST /flights/:id/case", open)

  // allow(mass-assignment): the airline supplies the whole of each excuse that it claims.
  router.write("POST /flights/:id/case/reply", reply)

  // allow(mass-assignment): air traffic supplies the whole of each excuse that it confirms.
  router.write("POST /flights/:id/case/confirmation", confirm)

  // This has room to uphold every portion of the most erratic track.
  router.with(http.Options { max_body: 1 << 20 }, group => {
    group.write("POST /flights/:id/case/ruling", rule)
  })
}

data Filter is http.Query { stage: Stage? }

fn list(
  caller: SignedIn<Text>,
  request: Request,
  wanted: Wanted,
  filter: Filter,
) -> Page<CaseView> {
  now = Clock.now()
  database.read(request, state => {
    viewer = access.viewer_for(state, caller)
    viewer.permit(:see_evidence)
    rows = state.cases.all_by(it => it.opened_at).reversed()
    page = rows.page(wanted.from, wanted.limit, (id, case) => {
      is_wanted = filter.stage is none or filter.stage == case.stage(now)
      if is_wanted and viewer.sees_airline(case.airline) { view(id, case, now) } else { none }
    })

    paging.reply(page)
  })
}

fn show(caller: SignedIn<Text>, request: Request, id: Str) -> CaseView {
  now = Clock.now()
  database.read(request, state => view(id, access.viewer_for(state, caller).case(state, id), now))
}

fn open(caller: SignedIn<Text>, request: Request, id: Str) -> Response {
  database.write(request, caller, (state, tx) => {
    viewer = access.writer_for(state, tx)
    viewer.permit(:open_case)
    flight = viewer.flight(state, id)
    if state.cases.has(id) {
      fail error.conflict("that flight already has a case", code: "has_case")
    }

    case = cases.open(flight.airline, flight.deviations(), signature(tx)) catch refusal {
      fail error_for(refusal)
    }

    state.cases.insert(id, case)
    Created(view(id, case, tx.now)).respond()
  })
}

data NewStatement is Json { text: Prose, excuses: Excuses }
  where excuses.all(excuse => is_sendable(excuse.covers.from) and is_sendable(excuse.covers.to)),
    "must be in the years 0 to 9999"

data NewRuling is Json { reasons: Prose, upheld: List<Int>, penalty: Penalty? }

// A step names its own action, so it can't be taken under the permission for another.
type Step = reply(NewStatement) | confirm(NewStatement) | rule(NewRuling)

fn Step.action(self) -> access.Action {
  match self {
    :reply(_) => :reply
    :confirm(_) => :confirm
    :rule(_) => :rule
  }
}

fn Step.excuses(self) -> [Excuse] {
  match self {
    :reply(new) | :confirm(new) => new.excuses
    :rule(_) => []
  }
}

fn Step.apply(self, edit case: Case, signed: Signature) {
  match self {
    :reply(new) => case.add_reply(Statement { signed, text: new.text, excuses: new.excuses })
    :confirm(new) => case.confirm(Statement { signed, text: new.text, excuses: new.excuses })
    :rule(new) => case.rule(signed, new.reasons, new.upheld, new.penalty)
  }
}

fn reply(caller: SignedIn<Text>, request: Request, id: Str, new: NewStatement) -> Response {
  take_step(caller, request, id, :reply(new))
}

fn confirm(caller: SignedIn<Text>, request: Request, id: Str, new: NewStatement) -> Response {
  take_step(caller, request, id, :confirm(new))
}

fn rule(caller: SignedIn<Text>, request: Request, id: Str, new: NewRuling) -> Response {
  take_step(caller, request, id, :rule(new))
}

fn take_step(caller: SignedIn<Text>, request: Request, id: Str, step: Step) -> Response {
  database.write(request, caller, (state, tx) => {
    viewer = access.writer_for(state, tx)
    viewer.permit(step.action())
    var case = viewer.case(state, id)
    step.apply(edit case, signature(tx)) catch refusal { fail error_for(refusal) }

    // This follows the step, so that a wrong stage is what's reported first.
    flight = viewer.flight(state, id)
    error.check(
      step.excuses().all(excuse => flight.overlaps(excuse.covers)),
      "an excuse shares no second with the flight's track",
      code: "outside_the_flight",
    )

    state.cases.put(id, case)
    http.json_of(200, view(id, case, tx.now))
  })
}

fn signature(tx: Tx) -> Signature { Signature { member_id: tx.user_id, at: tx.now } }

fn error_for(refusal: Refusal) -> error.Error {
  match refusal {
    :no_deviation => error.conflict("that flight's track shows no deviation", code: "no_deviation")
    :wrong_stage(stage) => error.conflict("the case is {stage}", code: "wrong_stage")
    :no_such_portion =>
      error.bad_request("only an unexcused portion can be upheld", code: "no_such_portion")
    :penalty_without_breach =>
      error.bad_request("a penalty needs an upheld portion", code: "penalty_without_breach")
  }
}
