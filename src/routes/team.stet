// Choosing a book's proofreaders.
import json { Json }
import server/http { Created, Reply, Request, Response, SignedIn }
import server/verbs { Verbs }
import ../state { database, Role, Teammate }

pub fn add_routes(edit router: http.Router<Text>) {
  router.read("GET /books/:book/team", list)
  router.write("POST /books/:book/team", add)
  router.write("DELETE /books/:book/team/:member", remove)
}

data TeammateView is Json { id: Text, name: Text, role: Role }
data TeamView is Json { team: List<TeammateView> }

fn view_of(id: Str, teammate: Teammate) -> TeammateView {
  TeammateView { id, name: teammate.name, role: teammate.role }
}

fn list(caller: SignedIn<Text>, request: Request, book: Str) -> TeamView {
  team = database.read(request, state => state.teammates(state.viewer(caller, book)))
  TeamView { team: team.map(((id, teammate)) => view_of(id, teammate)) }
}

data NewProofreader is Json { name: Text }

fn add(caller: SignedIn<Text>, request: Request, book: Str, new: NewProofreader) -> Response {
  database.write(request, caller, (state, tx) => {
    (id, teammate) = state.add_proofreader(tx, book, new.name)
    Created(view_of(id, teammate)).respond()
  })
}

fn remove(caller: SignedIn<Text>, request: Request, book: Str, member: Str) -> Response {
  database.write(request, caller, (state, tx) => {
    state.remove_proofreader(tx, book, member)
    http.empty(204)
  })
}
