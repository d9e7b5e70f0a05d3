// The routes for circles.
import json { Json }
import server/http { Created, Reply, Request, Response, SignedIn }
import server/private_rows { Private }
import server/verbs { Verbs }
import ./state { Circle, database, Title }

pub fn add_routes(edit router: http.Router<Text>) { router.write("POST /circles", create) }

data NewCircle is Json { name: Title }
data CircleSummary is Json { id: Text, name: Text, host: Text }

fn create(caller: SignedIn<Text>, request: Request, new: NewCircle) -> Response {
  database.write(request, caller, (state, tx) => {
    id = tx.new_id()
    state.circles.insert(id, Private(id, Circle { name: new.name, host: tx.user_id }))
    Created(CircleSummary { id, name: new.name, host: tx.user_id }).respond()
  })
}
