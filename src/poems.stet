// The routes for poems and their stanzas.
part proofs/poems

import json { Json }
import server/http { Created, Reply, Request, Response, SignedIn }
import server/private_rows { Private }
import server/verbs { Verbs }
import ./access { Viewer }
import ./meter { Meter }
import ./paging { Wanted }
import ./readings { ReadingView }
import ./rhyme { Strength }
import ./stanza { Pattern, Place }
import ./state { database, max_stanzas, Poem, Stanza, StanzaKey, State }
import ./texts { Title }
import ./ties

pub fn add_routes(edit router: http.Router<Text>) {
  router.write("POST /circles/:circle/poems", create)
  router.read("GET /circles/:circle/poems", list)
  router.read("GET /circles/:circle/poems/:poem", show)
  router.write("POST /circles/:circle/poems/:poem/stanzas", add_stanza)
}

// A rhyme pattern for each stanza.
type Patterns = List<Pattern> where 1 <= it.size <= max_stanzas, "must have 1 to 100 patterns"
data NewPoem is Json { title: Title, meter: Meter, patterns: Patterns, strength: Strength = :full }

fn create(caller: SignedIn<Text>, request: Request, circle: Str, new: NewPoem) -> Response {
  database.write(request, caller, (state, tx) => {
    viewer = access.writer_for(state, tx, circle)
    viewer.must_be_host(state)
    id = tx.new_id()
    poem = Poem { title: new.title, meter: new.meter, strength: new.strength }
    state.poems.insert((circle, id), Private(circle, poem))
    add_first_stanzas(edit state, circle, id, new.patterns)
    Created(poem_view(state, viewer, id)).respond()
  })
}

fn add_first_stanzas(edit state: State, circle: Str, poem: Str, patterns: [Pattern]) {
  claim state.stanzas.count_in(:under((circle, poem))) >= patterns.size

  for index, pattern in patterns {
    invariant state.stanzas.count_in(:under((circle, poem))) >= index

    state.stanzas.insert((circle, poem, index + 1), Private(circle, Stanza { pattern }))
  }
}

data PoemSummary is Json { id: Text, title: Text }
data PoemPage { poems: List<PoemSummary>, next: Text? }
PoemPage is Json { writes_null = true }

fn list(caller: SignedIn<Text>, request: Request, circle: Str, wanted: Wanted) -> PoemPage {
  database.read(request, state => {
    viewer = access.viewer_for(state, caller, circle)
    page = state.poems.all().under(circle).page(wanted.from, wanted.limit, ((_, id), stored) => {
      PoemSummary { id, title: viewer.open(stored).title }
    })

    PoemPage { poems: page.items, next: page.next }
  })
}

pub data StanzaView { number: Int, pattern: Text, reading: ReadingView? }
pub StanzaView is Json { writes_null = true }

pub data PoemView is Json {
  id: Text,
  title: Text,
  meter: Meter,
  strength: Strength,
  sound: Bool,
  stanzas: List<StanzaView>,
}

pub fn poem_view(state: State, viewer: Viewer, id: Str) -> PoemView {
  spec stored = state.poem_at((viewer.circle_id(), id))
  spec has_whole_stanzas = every number: Int {
    key = (viewer.circle_id(), id, number)
    if state.stanzas.has(key) { is_whole(state, key) }
  }

  claim if stored is not none and has_whole_stanzas { succeeds }
  claim if succeeds {
    stored is some(poem)
      and result.title == poem.title
      and result.meter == poem.meter
      and result.strength == poem.strength
  }

  claim if succeeds {
    every shown in result.stanzas {
      shows_stanza(shown, state, (viewer.circle_id(), id, shown.number))
    }
  }

  claim if succeeds {
    every number: Int {
      if state.form_at((viewer.circle_id(), id, number)) is not none {
        any shown in result.stanzas { shown.number == number }
      }
    }
  }

  claim if succeeds {
    result.sound == every shown in result.stanzas { shown.reading is some(kept) and kept.sound }
  }

  // Each of a pair is a stanza's number and a place in it.
  claim every pair: ((Int, Place), (Int, Place)) {
    if succeeds and result.sound and pair.0.0 >= 1 and pair.0 < pair.1 {
      are_joined(state, viewer.circle_id(), id, pair.0, pair.1)
    }
  }

  poem = viewer.poem(state, id)
  numbers = viewer.stanza_numbers(state, id)
  var stanzas = List<StanzaView>()
  for at, number in numbers {
    invariant stanzas.size == at and every i, shown in stanzas {
      shown.number == numbers[i]
        and shows_stanza(shown, state, (viewer.circle_id(), id, shown.number))
    }

    stanzas.push(stanza_view(state, viewer, id, number))
  }

  sound = stanzas.all(shown => shown.reading?.sound == true)
  prove every number: Int {
    if sound { is_kept_sound(state, (viewer.circle_id(), id, number)) }
  }

  proof sound_stanzas_are_joined(state, viewer.circle_id(), id)
  PoemView { id, title: poem.title, meter: poem.meter, strength: poem.strength, sound, stanzas }
}

// If the two places have the same capital then their kept lines rhyme, and if they have the same
// digit then those are the same line. This doesn't go by way of ties, so it shares no slip with
// them.
spec fn are_joined(
  state: State,
  circle: Str,
  poem: Str,
  first: (Int, Place),
  second: (Int, Place),
) -> Bool {
  opaque
  ours = state.form_at((circle, poem, first.0)) else return true
  theirs = state.form_at((circle, poem, second.0)) else return true
  mark = ours.pattern[first.1]
  if mark != theirs.pattern[second.1] or mark is 'a'..='z' { return true }
  state.kept_at((circle, poem, first.0, first.1 + 1)) is some(a)
    and state.kept_at((circle, poem, second.0, second.1 + 1)) is some(b)
    and if mark is '1'..='9' {
      rhyme.is_repeat(meter.scan(a.text), meter.scan(b.text))
    } else {
      rhyme.is_rhyme(ours.strength, meter.scan(a.text), meter.scan(b.text))
    }
}

pub fn stanza_view(state: State, viewer: Viewer, poem: Str, number: Int) -> StanzaView {
  spec key = (viewer.circle_id(), poem, number)
  claim succeeds == is_whole(state, key)
  claim if succeeds { result.number == number and shows_stanza(result, state, key) }

  pattern = viewer.form(state, poem, number).pattern
  kept = viewer.kept_reading(state, poem, number)
  reading = kept.map(numbers => readings.view(state, viewer, poem, number, numbers))
  StanzaView { number, pattern, reading }
}

// The stanza exists, and any variants that the host kept exist and aren't withdrawn, as the rules
// on the data require.
spec fn is_whole(state: State, key: StanzaKey) -> Bool {
  state.form_at(key) is not none
    and if state.reading_at(key) is some(kept) { readings.has_reading(state, key, kept) }
}

// A stanza is shown with the reading that the host kept, or with none if they haven't chosen.
spec fn shows_stanza(shown: StanzaView, state: State, key: StanzaKey) -> Bool {
  state.form_at(key)?.pattern == shown.pattern and match (state.reading_at(key), shown.reading) {
    (some(kept), some(reading)) => readings.shows(reading, state, key, kept)
    (kept, reading) => kept is none and reading is none
  }
}

fn show(caller: SignedIn<Text>, request: Request, circle: Str, poem: Str) -> PoemView {
  database.read(request, state => poem_view(state, access.viewer_for(state, caller, circle), poem))
}

data NewStanza is Json { pattern: Pattern }

fn add_stanza(
  caller: SignedIn<Text>,
  request: Request,
  circle: Str,
  poem: Str,
  new: NewStanza,
) -> Response {
  database.write(request, caller, (state, tx) => {
    viewer = access.writer_for(state, tx, circle)
    viewer.must_be_host(state)
    _ = viewer.poem(state, poem)
    number = state.stanzas.count_under((circle, poem)) + 1
    state.stanzas.insert((circle, poem, number), Private(circle, Stanza { pattern: new.pattern }))
    Created(StanzaView { number, pattern: new.pattern, reading: none }).respond()
  })
}
