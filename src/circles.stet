// The routes for circles and their members.
import error
import json { Json }
import server/http { Created, Reply, Request, Response, SignedIn }
import server/private_rows { Private }
import server/verbs { Verbs }
import ./access
import ./alphabet
import ./paging { Wanted }
import ./state { Circle, database, Seat }
import ./texts { AccountName, Title }

pub fn add_routes(edit router: http.Router<Text>) {
  router.write("POST /circles", create)
  router.read("GET /circles", list)
  router.read("GET /circles/:circle", show)
  router.write("POST /circles/:circle/members", add_member)
  router.write("DELETE /circles/:circle/members/:member", remove_member)
}

data NewCircle is Json { name: Title }
data CircleSummary is Json { id: Text, name: Text, host: Text }

fn create(caller: SignedIn<Text>, request: Request, new: NewCircle) -> Response {
  database.write(request, caller, (state, tx) => {
    id = tx.new_id()
    founder = tx.members.get(tx.user_id) else panic("accounts are never removed")
    state.circles.insert(id, Private(id, Circle { name: new.name, host: tx.user_id }))
    state.seats.insert((id, tx.user_id), Private(id, Seat { name: founder.name }))
    Created(CircleSummary { id, name: new.name, host: tx.user_id }).respond()
  })
}

data CirclePage { circles: List<CircleSummary>, next: Text? }
CirclePage is Json { writes_null = true }

fn list(caller: SignedIn<Text>, request: Request, wanted: Wanted) -> CirclePage {
  database.read(request, state => {
    seats = state.seats.all_with_key(it => it.member, caller.id)
    page = seats.page(wanted.from, wanted.limit, ((id, _), _) => {
      circle = access.viewer_for(state, caller, id).circle(state)
      CircleSummary { id, name: circle.name, host: circle.host }
    })

    CirclePage { circles: page.items, next: page.next }
  })
}

data MemberView is Json { id: Text, name: Text }
data CircleView is Json { id: Text, name: Text, host: Text, members: List<MemberView> }

fn show(caller: SignedIn<Text>, request: Request, circle: Str) -> CircleView {
  database.read(request, state => {
    viewer = access.viewer_for(state, caller, circle)
    Circle { name, host } = viewer.circle(state)
    seats = state.seats.all().under(circle).to_list()
    members = seats.map((((_, id), seat)) => MemberView { id, name: viewer.open(seat).name })
    CircleView { id: circle, name, host, members }
  })
}

data NewMember is Json { name: AccountName }

fn add_member(caller: SignedIn<Text>, request: Request, circle: Str, new: NewMember) -> Response {
  database.write(request, caller, (state, tx) => {
    access.writer_for(state, tx, circle).must_be_host(state)
    member = tx.members.by_name(alphabet.lower(new.name))
      else fail error.new(422, "No account has that name.", code: "unknown_name")
    if state.seats.has((circle, member.id)) {
      fail error.conflict("They're already in the circle.", code: "already_member")
    }

    state.seats.insert((circle, member.id), Private(circle, Seat { name: member.name }))
    Created(MemberView { id: member.id, name: member.name }).respond()
  })
}

fn remove_member(caller: SignedIn<Text>, request: Request, circle: Str, member: Str) -> Response {
  database.write(request, caller, (state, tx) => {
    access.writer_for(state, tx, circle).must_be_able_to_remove(state, member)
    if not state.seats.has((circle, member)) { fail error.not_found() }
    state.seats.remove((circle, member))

    // Otherwise they could still get an old reply, by repeating its idempotency key.
    tx.withhold_stored_responses(member)
    http.empty(204)
  })
}
