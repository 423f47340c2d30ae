// Who may do what. Handlers ask here, and don't test the caller themselves.
import error
import server/http
import server/saved_state { Tx }
import ./role { Role }
import ./state { State }

// Who is asking. Each read and each change makes its own, so a new role applies at once.
pub check Viewer { role: Role }

pub fn viewer_for(state: State, caller: http.SignedIn<Text>) -> Viewer {
  Viewer { role: state.role_of(caller.id) }
}

pub fn writer_for(state: State, tx: Tx) -> Viewer { Viewer { role: state.role_of(tx.user_id) } }

pub type Action = keep_records

table may(role: Role, action: Action) -> Bool {
  :officer | :keep_records => true
  _        | _             => false
}

pub fn Viewer.permit(self, action: Action) {
  if not may(@role, action) {
    fail error.forbidden("your role can't do that", code: "not_allowed")
  }
}
