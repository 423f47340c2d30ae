// The lists of complaints: a member's own, everyone's, and one flight's.
import server/http { Request, SignedIn }
import server/private_rows { Private }
import server/store
import server/verbs { Verbs }
import /src/access { Viewer }
import /src/attribution
import /src/complaint { Complaint }
import /src/flight_complaints { FlightComplaints }
import /src/state { State, database }
import ./complaint_views { ComplaintView, view }
import ./paging { Page, Wanted }

pub fn add_routes(edit router: http.Router<Text>) {
  router.read("GET /me/complaints", list_own)
  router.read("GET /complaints", list_all)
  router.read("GET /flights/:id/complaints", list_for_flight)
}

fn list_own(caller: SignedIn<Text>, request: Request, wanted: Wanted) -> Page<ComplaintView> {
  now = Clock.now()
  database.read(request, state => {
    viewer = access.viewer_for(state, caller)
    page_of(state, viewer, now, wanted, :all, () => {
      state.complaints.all_with_key(it => it.resident, caller.id).reversed()
    })
  })
}

data Filter is http.Query { needs_review: Bool? }

fn list_all(
  caller: SignedIn<Text>,
  request: Request,
  wanted: Wanted,
  filter: Filter,
) -> Page<ComplaintView> {
  now = Clock.now()
  selection: Selection = if filter.needs_review is some(needs) { :by_review(needs) } else { :all }
  database.read(request, state => {
    viewer = access.viewer_for(state, caller)
    viewer.permit(:list_complaints)
    page_of(state, viewer, now, wanted, selection, () => state.complaints.all().reversed())
  })
}

fn list_for_flight(
  caller: SignedIn<Text>,
  request: Request,
  id: Str,
  wanted: Wanted,
) -> Page<ComplaintView> {
  now = Clock.now()
  database.read(request, state => {
    viewer = access.viewer_for(state, caller)
    viewer.permit(:list_complaints)
    own = FlightComplaints(state, id, viewer.flight(state, id))
    page_of(state, viewer, now, wanted, :of_flight(own), () => own.rows(state))
  })
}

// Which of its rows a list shows.
type Selection = all | by_review(Bool) | of_flight(read FlightComplaints)

fn page_of<O: store.Order<Text, Private<Complaint>, store.InMemory>>(
  state: State,
  viewer: Viewer,
  now: Moment,
  wanted: Wanted,
  selection: Selection,
  rows: fn() -> store.Iter<Text, Private<Complaint>, store.InMemory, O>,
) -> Page<ComplaintView> {
  paging.within_effort(
    rows,
    wanted,
    stored => {
      complaint = try viewer.read_complaint(stored)
      if selection is :of_flight(own) and not own.is_in_reach(complaint) { return none }
      complaint
    },
    (id, stored, complaint, effort) => {
      is_selected = match selection {
        :all => true
        :by_review(needs) => attribution.needs_review(state, complaint, edit effort) == needs
        :of_flight(own) => own.has(state, complaint, edit effort)
      }

      if not is_selected { return none }
      view(state, viewer, now, id, stored.owner, complaint, edit effort)
    },
  )
}
