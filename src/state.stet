// The stored data, and the rules that every change to it follows.
part state/indexes, state/queries
part state/flight_rules, state/complaint_rules, state/case_rules
part state/invariants, proofs/state

import server/private_rows { Private }
import server/saved_state { Tx }
import server/store
import ./access { Viewer }
import ./case as cases { Case, Signature, Statement }
import ./deviation { Kind, Second }
import ./complaint { Complaint, Disturbance, Settlement }
import ./corridor { Corridor }
import ./findings
import ./flight { Flight }
import ./flight_complaints
import ./matching { Departure, Match }
import ./role { Role }
import ./track { Fix, Track, longest_track }

// The role in server/members of those who hand out this app's roles.
pub const admin_role = 1

pub type State {
  pub roles: store.Table<Text, Role> = store.Table(),  // By member. Residents have no row.
  pub corridors: store.Table<Text, Corridor> = store.Table(),
  pub flights: store.Table<Text, Flight, store.InMemory, FlightIndexes> = store.Table(),
  pub tracks: store.Table<Text, Track, store.OnDisk> = store.Table(),               // By flight.
  pub cases: store.Table<Text, Case, store.InMemory, CaseIndexes> = store.Table(),  // By flight.
  pub complaints: store.Table<Text, Private<Complaint>, store.InMemory, ComplaintIndexes> =
    store.Table(),
}

pub State is store.Tables

pub const database = saved_state.Database<State>.new()

// Other writers wait for a change, so one removes no more complaints than this.
const removal_batch = 1000

// Deletes some of what's kept about a member who has left, and returns whether there may be more.
// The library calls it as that member.
pub fn State.remove_member(edit self, edit tx: Tx, _member_id: Str) -> Bool {
  // A new table won't compile until it's listed here.
  State { roles: _, corridors: _, flights: _, tracks: _, cases: _, complaints: _ } = self
  @roles.remove(tx.user_id)
  ids = @complaints.all_with_key(it => it.resident, tx.user_id).limit(removal_batch).keys()
  for id in ids { @complaints.remove(id) }

  ids.size == removal_batch
}

pub State is saved_state.Stored {
  keeps_members = true

  fn rules(before: State, after: State, edit tx: Tx) {
    // A new table won't compile until it's listed here.
    State { roles: _, corridors: _, flights: _, tracks: _, cases: _, complaints: _ } = after
    role_rules(before, after, edit tx)
    corridor_rules(before, after, edit tx)
    flight_rules(before, after, edit tx)
    complaint_rules(before, after, edit tx)
    case_rules(before, after, edit tx)

    if not tx.skips_proof {
      proved require if before.rests_on_tracks() { after.rests_on_tracks() }
    }
  }
}

// Each function of rules is inline, so that its `proved require` lines are proved where a change is
// made.
inline fn role_rules(before: State, after: State, edit tx: Tx) {
  by_admin = after.roles.all_changes(before.roles, (member_id, _, new_role) => {
    tx.role >= admin_role or (new_role is none and member_id == tx.user_id)
  })

  kept_roles = tx.keeps_rule("only an admin gives a role, or takes away someone else's", by_admin)
  proved require kept_roles
}
