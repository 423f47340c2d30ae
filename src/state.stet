// The stored data, and the rules that every change to it follows.
import server/saved_state { Tx }
import server/store
import ./corridor { Corridor }
import ./role { Role }

// The role in server/members of those who hand out this app's roles.
pub const admin_role = 1

pub type State {
  pub roles: store.Table<Text, Role> = store.Table(),  // By member. Residents have no row.
  pub corridors: store.Table<Text, Corridor> = store.Table(),
}

pub State is store.Tables

pub const database = saved_state.Database<State>.new()

pub fn State.role_of(self, member_id: Str) -> Role { @roles.get(member_id) else :resident }

// Deletes what's kept about a member who has left. The library calls it as that member.
pub fn State.remove_member(edit self, edit tx: Tx, _member_id: Str) {
  State { roles: _, corridors: _ } = self  // A new table won't compile until it's listed here.
  @roles.remove(tx.user_id)
}

pub State is saved_state.Stored {
  keeps_members = true

  fn rules(before: State, after: State, edit tx: Tx) {
    State { roles: _, corridors: _ } = after  // A new table won't compile until it's listed here.
    role_rules(before, after, edit tx)
    corridor_rules(before, after, edit tx)
  }
}

fn role_rules(before: State, after: State, edit tx: Tx) {
  by_admin = after.roles.all_changes(before.roles, (member_id, _, new_role) => {
    tx.role >= admin_role or (new_role is none and member_id == tx.user_id)
  })

  tx.guard_rule("only an admin gives a role, or takes away someone else's", by_admin)
}

fn corridor_rules(before: State, after: State, edit tx: Tx) {
  by_officer = after.corridors.all_changes(
    before.corridors,
    (_, _, _) => before.role_of(tx.user_id) is :officer,
  )
  tx.guard_rule("only an officer records a corridor", by_officer)

  is_fixed = after.corridors.all_old_rows(before.corridors, _ => false)
  tx.guard_rule("a corridor never changes", is_fixed)
}
