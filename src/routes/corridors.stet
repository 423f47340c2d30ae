// The agreed corridors. Officers record them, and anyone who's signed in may read them.
import error
import json { Json }
import server/http { Created, Reply, Request, Response, SignedIn }
import server/verbs { Verbs }
import /src/access
import /src/corridor { Corridor }
import /src/state { database }
import ./paging { Page, Wanted }

pub fn add_routes(edit router: http.Router<Text>) {
  router.read("GET /corridors", list)
  router.read("GET /corridors/:id", show)

  // allow(mass-assignment): the officer supplies the whole corridor.
  router.write("POST /corridors", create)
}

data CorridorView is Json { id: Text, corridor: Corridor }

fn list(_: SignedIn<Text>, request: Request, wanted: Wanted) -> Page<CorridorView> {
  database.read(request, state => {
    rows = state.corridors.all().reversed()
    paging.reply(rows.page(wanted.from, wanted.limit, (id, corridor) => CorridorView {
      id,
      corridor,
    }))
  })
}

fn show(_: SignedIn<Text>, id: Str) -> CorridorView {
  CorridorView { id, corridor: error.found(database.state().corridors.get(id)) }
}

fn create(caller: SignedIn<Text>, request: Request, corridor: Corridor) -> Response {
  database.write(request, caller, (state, tx) => {
    access.writer_for(state, tx).permit(:keep_records)
    id = tx.new_id()
    state.corridors.insert(id, corridor)
    Created(CorridorView { id, corridor }).respond()
  })
}
