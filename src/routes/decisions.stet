// The editor's decisions on corrections.
import server/http { Request, Response, SignedIn }
import server/verbs { Verbs }
import ../state { database }

pub fn add_routes(edit router: http.Router<Text>) {
  // This lays the whole book out again.
  router.with(http.Options { cpu: 5s }, group => {
    group.write("POST /books/:book/corrections/:correction/accept", accept)
  })

  router.write("POST /books/:book/corrections/:correction/reject", reject)
}

fn accept(caller: SignedIn<Text>, request: Request, book: Str, correction: Str) -> Response {
  database.write(request, caller, (state, tx) => {
    http.json_of(200, state.accept(tx, book, correction))
  })
}

fn reject(caller: SignedIn<Text>, request: Request, book: Str, correction: Str) -> Response {
  database.write(request, caller, (state, tx) => {
    state.reject(tx, book, correction)
    http.empty(204)
  })
}
