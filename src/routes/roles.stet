// An admin says who works for the noise office, an airline, air traffic or the panel.
import error
import server/http { Request, Response, Staff }
import server/verbs { Verbs }
import /src/role { Role }
import /src/state { database }

pub fn add_routes(edit router: http.Router<Text>) {
  router.read("GET /me/role", show_own)

  // allow(mass-assignment): the admin chooses the whole role.
  router.write("PUT /roles/:id", assign)
}

fn show_own(caller: http.SignedIn<Text>) -> Role { database.state().role_of(caller.id) }

fn assign(admin: Staff<Text>, request: Request, id: Str, role: Role) -> Response {
  database.write(request, admin, (state, tx) => {
    _ = error.found(tx.members.get(id))
    if role is :resident { state.roles.remove(id) } else { state.roles.put(id, role) }

    // Repeating an old request mustn't show them what their old role could see.
    tx.withhold_stored_responses(id)
    http.json_of(200, role)
  })
}
