// Who may do what. Handlers look inside rows only through a Viewer, and don't test the caller
// themselves.
import error
import server/http
import server/private_rows { Private, Reader }
import server/saved_state { Tx }
import ./marks
import ./meter
import ./stanza { by_place, Form, Pattern, Reading }
import ./state { Circle, Poem, State, Variant }
import ./ties { TiedLine, TiedLines }

// A member of one circle. The fields are private, so that a handler can't read as anyone else.
pub check Viewer { reader: Reader, id: Text }

pub spec fn Viewer.circle_id(self) -> Text { @reader.owner }

// Someone else's circle gets 404, as if it didn't exist.
pub fn viewer_for(state: State, caller: http.SignedIn<Text>, circle: Str) -> Viewer {
  claim if succeeds {
    result.reader.owner == circle and state.seats.has((circle, caller.id))
  }

  claim succeeds == state.seats.has((circle, caller.id))

  if not state.seats.has((circle, caller.id)) { fail error.not_found() }
  Viewer { reader: private_rows.read_as(circle), id: caller.id }
}

// The same inside a change, so that the proofs of the rules know who the change is for.
pub fn writer_for(state: State, tx: Tx, circle: Str) -> Viewer {
  claim if succeeds {
    result.reader.owner == circle and state.seats.has((circle, tx.user_id))
  }

  if not state.seats.has((circle, tx.user_id)) { fail error.not_found() }
  Viewer { reader: private_rows.read_as(circle), id: tx.user_id }
}

// Looks inside a row that was found under the viewer's circle.
pub fn Viewer.open<T: Copy + Owned>(self, stored: Private<T>) -> T {
  stored.read(@reader) else panic("a row belongs to the circle in its key")
}

pub fn Viewer.circle(self, state: State) -> Circle {
  @open(state.circles.get(@reader.owner) else panic("a seat's circle exists"))
}

pub fn Viewer.name(self, state: State) -> Text {
  @open(state.seats.get((@reader.owner, @id)) else panic("a viewer has a seat")).name
}

pub fn Viewer.poem(self, state: State, id: Str) -> Poem {
  @open(error.found(state.poems.get((@reader.owner, id))))
}

pub fn Viewer.stanza_numbers(self, state: State, poem: Str) -> List<Int> {
  claim every number: Int {
    result.has(number) == state.stanzas.has((@circle_id(), poem, number))
  }

  state.stanzas.all().under((@reader.owner, poem)).keys().map(((_, _, number)) => number)
}

// What a stanza is held to. Fails with 404 if there's no such stanza.
pub fn Viewer.form(self, state: State, poem: Str, number: Int) -> Form {
  spec wanted = state.form_at((@circle_id(), poem, number))
  claim if succeeds { wanted == result } else { wanted is none }

  held_to = @poem(state, poem)
  stored = error.found(state.stanzas.get((@reader.owner, poem, number)))
  Form { meter: held_to.meter, pattern: @open(stored).pattern, strength: held_to.strength }
}

// Fails with 422, since a variant's number comes from a request's body or query and not its path.
pub fn Viewer.variant(
  self,
  state: State,
  poem: Str,
  stanza: Int,
  line: Int,
  number: Int,
) -> Variant {
  spec wanted = state.variant_at((@circle_id(), poem, stanza, line, number))
  claim if succeeds { wanted == result } else { wanted is none }

  stored = state.variants.get((@reader.owner, poem, stanza, line, number))
    else fail error.new(422, "Line {line} has no variant {number}.", code: "unknown_variant")
  @open(stored)
}

// Only a variant's poet may withdraw it, and not even the host may do it for them.
pub fn Viewer.own_variant(
  self,
  state: State,
  poem: Str,
  stanza: Int,
  line: Int,
  number: Int,
) -> Variant {
  variant = @open(error.found(state.variants.get((@reader.owner, poem, stanza, line, number))))
  if variant.poet != @id {
    fail error.forbidden("Only the poet who wrote a variant may withdraw it.", code: "not_poet")
  }

  variant
}

// Returns the variants of each of a stanza's lines, with variant n at index n - 1.
pub fn Viewer.variants(self, state: State, poem: Str, stanza: Int) -> [List<Variant>; 4] {
  claim every place in 0..4 {
    state.are_variants_of((@circle_id(), poem, stanza, place + 1), result[place])
  }

  by_place(place => @variants_of_line(state, poem, stanza, place + 1))
}

fn Viewer.variants_of_line(self, state: State, poem: Str, stanza: Int, line: Int) -> List<Variant> {
  claim state.are_variants_of((@circle_id(), poem, stanza, line), result)

  List.filled_by(state.variants.count_under((@reader.owner, poem, stanza, line)), index => {
    stored = state.variants.get((@reader.owner, poem, stanza, line, index + 1))
    @open(stored else panic("a line's variants are numbered with no hole"))
  })
}

pub fn Viewer.kept_reading(self, state: State, poem: Str, stanza: Int) -> Reading? {
  @open(try state.readings.get((@reader.owner, poem, stanza))).variants
}

// Returns the kept lines that have a capital or a digit, for each stanza before this one. A stanza
// of small letters answers to none of them, so it doesn't pay for reading them.
pub fn Viewer.tied_before(self, state: State, poem: Str, stanza: Int) -> List<TiedLines> {
  claim result == state.tied_before((@circle_id(), poem, stanza))

  if not @pattern(state, poem, stanza).bytes.any(mark => marks.kind_of(mark).is_carried) {
    return []
  }

  List.filled_by(stanza - 1, index => @tied_lines(state, poem, index + 1))
}

fn Viewer.tied_lines(self, state: State, poem: Str, stanza: Int) -> TiedLines {
  claim every place in 0..4 {
    result[place] == state.tied_line_at((@circle_id(), poem, stanza), place)
  }

  reading = @kept_reading(state, poem, stanza) else return [none, none, none, none]
  pattern = @pattern(state, poem, stanza)
  by_place<TiedLine?>(place => {
    if not marks.kind_of(pattern[place]).is_carried { return none }
    kept = state.variants.get((@reader.owner, poem, stanza, place + 1, reading[place]))
      else panic("a reading is made of its own stanza's variants")
    TiedLine { mark: pattern[place], line: meter.scan(@open(kept).text) }
  })
}

fn Viewer.pattern(self, state: State, poem: Str, stanza: Int) -> Pattern {
  claim state.pattern_at((@circle_id(), poem, stanza)) == result

  stored = state.stanzas.get((@reader.owner, poem, stanza))
  @open(stored else panic("the caller has found this stanza, or its reading")).pattern
}

pub fn Viewer.must_be_host(self, state: State) {
  if @circle(state).host != @id {
    fail error.forbidden("Only the circle's host may do that.", code: "not_host")
  }
}

// A member may leave, and the host may dismiss anyone else.
pub fn Viewer.must_be_able_to_remove(self, state: State, member: Str) {
  if member != @id { @must_be_host(state) }
  if member == @circle(state).host {
    fail error.conflict("The host can't leave the circle.", code: "is_host")
  }
}
