// Who may do what. Handlers ask here, and don't test the caller themselves.
import error
import server/http
import server/private_rows { Private }
import server/saved_state { Tx }
import ./case { Case }
import ./complaint { Complaint }
import ./flight { Flight }
import ./role { Role }
import ./state { State }

// Who is asking. Each read and each change makes its own, so a new role applies at once.
pub check Viewer { id: Text, role: Role }

pub fn viewer_for(state: State, caller: http.SignedIn<Text>) -> Viewer {
  claim result.id == caller.id and result.role == state.role_of(caller.id)

  Viewer { id: caller.id, role: state.role_of(caller.id) }
}

pub fn writer_for(state: State, tx: Tx) -> Viewer {
  claim result.id == tx.user_id and result.role == state.role_of(tx.user_id)

  Viewer { id: tx.user_id, role: state.role_of(tx.user_id) }
}

pub type Action =
  | keep_records
  | list_complaints
  | settle
  | list_flights
  | see_evidence
  | open_case
  | reply
  | confirm
  | rule

table may(role: Role, action: Action) -> Bool {
  :officer                           | :keep_records or :open_case    => true
  :officer                           | :list_complaints or :settle    => true
  :officer or :air_traffic or :panel | :list_flights or :see_evidence => true
  :airline(_)                        | :see_evidence or :reply        => true
  :air_traffic                       | :confirm                       => true
  :panel                             | :rule                          => true
  _                                  | _                              => false
}

claim every action: Action { may(:known_resident, action) == may(:resident, action) }

pub fn Viewer.permit(self, action: Action) {
  claim succeeds == match action {
    :keep_records | :list_complaints | :settle | :open_case => @role is :officer
    :list_flights => @role is :officer | :air_traffic | :panel
    :see_evidence => @role is :officer | :airline(_) | :air_traffic | :panel
    :reply => @role is :airline(_)
    :confirm => @role is :air_traffic
    :rule => @role is :panel
  }

  if not may(@role, action) {
    fail error.forbidden("your role can't do that", code: "not_allowed")
  }
}

const daily_allowance = 2000  // Complaints, among all members with no role.

pub fn Viewer.uses_allowance(self) -> Bool { @role is :resident }

// Refuses the complaint that was just added, if it's one too many. The refusal mustn't say when
// there'll be room, which would show when someone else complained.
pub fn Viewer.check_allowance(self, state: State, now: Moment) {
  claim fails == (@role is :resident and state.counted_complaints(now).size > 2000)

  if @uses_allowance() and state.counted_complaints(now).size > daily_allowance {
    fail error.new(
      429,
      "too many complaints have been filed by members whom the office doesn't know",
      code: "too_many_complaints",
    )
  }
}

spec fn Viewer.is_party(self, airline: Str) -> Bool {
  if @role is :airline(employer) {
    employer.airline == airline
  } else {
    @role is :officer | :air_traffic | :panel
  }
}

pub fn Viewer.sees_airline(self, airline: Str) -> Bool {
  claim result == @is_party(airline)

  match @role {
    :resident | :known_resident => false
    :airline(employer) => employer.airline == airline
    :officer | :air_traffic | :panel => true
  }
}

// Another airline's flight gets 404, as if it didn't exist.
pub fn Viewer.flight(self, state: State, id: Str) -> Flight {
  claim succeeds == (state.flights.row(id) is some(stored) and @is_party(stored.airline))
  claim if succeeds {
    state.flights.row(id) is some(stored) and identical(stored, result)
  }

  @permit(:see_evidence)
  found = error.found(state.flights.get(id))
  if not @sees_airline(found.airline) { fail error.not_found() }
  found
}

// Returns none if the viewer may not see this complaint.
pub fn Viewer.read_complaint(self, stored: Private<Complaint>) -> read Complaint? {
  claim (result is not none) == (stored.owner == @id or @role is :officer)

  stored.read(private_rows.read_as(if @role is :officer { stored.owner } else { @id }))
}

pub fn Viewer.sees_who_settled(self) -> Bool {
  claim result == (@role is :officer)

  may(@role, :settle)
}

// Anyone but an officer gets 403, whether or not the complaint exists.
pub fn Viewer.complaint_to_settle(self, state: State, id: Str) -> Complaint {
  claim succeeds == (@role is :officer and state.complaints.row(id) is not none)
  claim if succeeds {
    state.complaints.row(id) is some(stored)
      and stored.read(private_rows.read_as(stored.owner)) is some(filed)
      and identical(filed, result)
  }

  @permit(:settle)
  error.found(@read_complaint(error.found(state.complaints.get(id))))
}

// Someone else's complaint gets 404, or 403 for an officer, who can see that it exists.
pub fn Viewer.complaint_to_correct(self, state: State, id: Str) -> Complaint {
  claim succeeds == (state.complaints.row(id) is some(stored) and stored.owner == @id)
  claim if succeeds {
    state.complaints.row(id) is some(stored)
      and stored.read(private_rows.read_as(stored.owner)) is some(filed)
      and identical(filed, result)
  }

  found = error.found(state.complaints.get(id))
  complaint = error.found(@read_complaint(found))
  if found.owner != @id {
    fail error.forbidden("only its resident can correct a complaint", code: "not_allowed")
  }

  complaint
}

pub fn Viewer.case(self, state: State, flight_id: Str) -> Case {
  claim succeeds == (state.cases.row(flight_id) is some(stored) and @is_party(stored.airline))
  claim if succeeds {
    state.cases.row(flight_id) is some(stored) and identical(stored, result)
  }

  @permit(:see_evidence)
  found = error.found(state.cases.get(flight_id))
  if not @sees_airline(found.airline) { fail error.not_found() }
  found
}
