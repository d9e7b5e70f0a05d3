// The routes for poems and their stanzas.
import json { Json }
import server/http { Created, Reply, Request, Response, SignedIn }
import server/private_rows { Private }
import server/verbs { Verbs }
import ./access { Viewer }
import ./meter { Meter }
import ./paging { Wanted }
import ./readings { ReadingView }
import ./rhyme { Strength }
import ./stanza { Pattern }
import ./state { database, max_stanzas, Poem, Stanza, State, Title }

pub fn add_routes(edit router: http.Router<Text>) {
  router.write("POST /circles/:circle/poems", create)
  router.read("GET /circles/:circle/poems", list)
  router.read("GET /circles/:circle/poems/:poem", show)
  router.write("POST /circles/:circle/poems/:poem/stanzas", add_stanza)
}

// A rhyme pattern for each stanza.
type Patterns = List<Pattern> where 1 <= it.size <= max_stanzas, "must have 1 to 100 patterns"
data NewPoem is Json { title: Title, meter: Meter, patterns: Patterns, strength: Strength = :full }

fn create(caller: SignedIn<Text>, request: Request, circle: Str, new: NewPoem) -> Response {
  database.write(request, caller, (state, tx) => {
    viewer = access.writer_for(state, tx, circle)
    viewer.must_be_host(state)
    id = tx.new_id()
    poem = Poem { title: new.title, meter: new.meter, strength: new.strength }
    state.poems.insert((circle, id), Private(circle, poem))
    add_first_stanzas(edit state, circle, id, new.patterns)
    Created(poem_view(state, viewer, circle, id)).respond()
  })
}

fn add_first_stanzas(edit state: State, circle: Str, poem: Str, patterns: [Pattern]) {
  claim state.stanzas.count_in(:under((circle, poem))) >= patterns.size

  for index, pattern in patterns {
    invariant state.stanzas.count_in(:under((circle, poem))) >= index

    state.stanzas.insert((circle, poem, index + 1), Private(circle, Stanza { pattern }))
  }
}

data PoemSummary is Json { id: Text, title: Text }
data PoemPage { poems: List<PoemSummary>, next: Text? }
PoemPage is Json { writes_null = true }

fn list(caller: SignedIn<Text>, request: Request, circle: Str, wanted: Wanted) -> PoemPage {
  database.read(request, state => {
    viewer = access.viewer_for(state, caller, circle)
    page = state.poems.all().under(circle).page(wanted.from, wanted.limit, ((_, id), stored) => {
      PoemSummary { id, title: viewer.open(stored).title }
    })

    PoemPage { poems: page.items, next: page.next }
  })
}

data StanzaView { number: Int, pattern: Text, reading: ReadingView? }
StanzaView is Json { writes_null = true }

data PoemView is Json {
  id: Text,
  title: Text,
  meter: Meter,
  strength: Strength,
  stanzas: List<StanzaView>,
}

fn poem_view(state: State, viewer: Viewer, circle: Str, id: Str) -> PoemView {
  poem = viewer.poem(state, id)
  stanzas = state.stanzas.all().under((circle, id)).to_list().map((((_, _, number), stored)) => {
    kept = viewer.kept_reading(state, id, number)
    reading = kept.map(numbers => readings.view(state, viewer, id, number, numbers))
    StanzaView { number, pattern: viewer.open(stored).pattern, reading }
  })

  PoemView { id, title: poem.title, meter: poem.meter, strength: poem.strength, stanzas }
}

fn show(caller: SignedIn<Text>, request: Request, circle: Str, poem: Str) -> PoemView {
  database.read(
    request,
    state => poem_view(state, access.viewer_for(state, caller, circle), circle, poem),
  )
}

data NewStanza is Json { pattern: Pattern }

fn add_stanza(
  caller: SignedIn<Text>,
  request: Request,
  circle: Str,
  poem: Str,
  new: NewStanza,
) -> Response {
  database.write(request, caller, (state, tx) => {
    viewer = access.writer_for(state, tx, circle)
    viewer.must_be_host(state)
    _ = viewer.poem(state, poem)
    number = state.stanzas.count_under((circle, poem)) + 1
    state.stanzas.insert((circle, poem, number), Private(circle, Stanza { pattern: new.pattern }))
    Created(StanzaView { number, pattern: new.pattern, reading: none }).respond()
  })
}
