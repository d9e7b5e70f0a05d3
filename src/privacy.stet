// Proves that a circle's lines and readings make no difference to what an outsider reads, in that
// circle or any other, even by way of a refusal. Nor do those of a later stanza or another poem
// make any to what a member reads of a stanza. Nothing calls this code. Add a function here for
// each new read of those two tables.
import error
import server/http { SignedIn }
import server/private_rows { Private }
import ./access { Viewer }
import ./fit_pages
import ./paging { PageSize }
import ./poems
import ./readings
import ./stanza { Reading }
import ./state { KeptReading, StanzaKey, State, Variant, VariantKey }
import ./variants

type Outcome<T> = replied(T) | refused(error.Error)

fn outcome<T: Owned>(reply: fn() -> T fails error.Error) -> Outcome<T> {
  :replied(reply() catch refusal { return :refused(refusal) })
}

// A row that a circle adds or replaces.
pub type Secret = line(VariantKey, Private<Variant>) | reading(StanzaKey, Private<KeptReading>)

fn Secret.stanza(self) -> StanzaKey {
  match self {
    :line(key, _) => (key.0, key.1, key.2)
    :reading(key, _) => key
  }
}

// A row may only matter to a member of its circle, in its own stanza or a later one of its poem.
fn Secret.may_matter(self, state: State, caller: SignedIn<Text>, key: StanzaKey) -> Bool {
  (circle, poem, number) = @stanza()
  state.seats.has((circle, caller.id)) and circle == key.0 and poem == key.1 and number <= key.2
}

fn Secret.save(self, edit state: State) {
  match self {
    :line(key, row) => state.variants.put(key, row)
    :reading(key, row) => state.readings.put(key, row)
  }
}

pub fn trial_keeps_secret(
  edit state: State,
  secret: Secret,
  caller: SignedIn<Text>,
  key: StanzaKey,
  reading: Reading,
) -> ProofOnly<Bool> fails nothing {
  claim result

  if secret.may_matter(state, caller, key) { return proof_only(true) }
  before = outcome(() => readings.trial_view(state, caller, key.0, key.1, key.2, reading))
  spec original = state
  secret.save(edit state)
  proof same_tied_lines(original, state, key)
  after = outcome(() => readings.trial_view(state, caller, key.0, key.1, key.2, reading))
  proof_only(identical(before, after))
}

pub fn lines_keep_secret(
  edit state: State,
  secret: Secret,
  caller: SignedIn<Text>,
  key: StanzaKey,
) -> ProofOnly<Bool> fails nothing {
  claim result

  if secret.may_matter(state, caller, key) { return proof_only(true) }
  before = outcome(() => variants.lines_view(state, caller, key.0, key.1, key.2))
  spec original = state
  secret.save(edit state)
  after = outcome(() => variants.lines_view(state, caller, key.0, key.1, key.2))
  viewer = access.viewer_for(state, caller, key.0) catch _ {
    return proof_only(identical(before, after))
  }

  proof same_variants(original, state, viewer, key.1, key.2)
  proof same_tied_lines(original, state, key)
  proof_only(identical(before, after))
}

pub fn fits_keep_secret(
  edit state: State,
  secret: Secret,
  caller: SignedIn<Text>,
  key: StanzaKey,
  from: Reading,
  limit: PageSize,
) -> ProofOnly<Bool> fails nothing {
  claim result

  if secret.may_matter(state, caller, key) { return proof_only(true) }
  before = outcome(() => fit_pages.fit_page(state, caller, key.0, key.1, key.2, from, limit))
  spec original = state
  secret.save(edit state)
  after = outcome(() => fit_pages.fit_page(state, caller, key.0, key.1, key.2, from, limit))
  viewer = access.viewer_for(state, caller, key.0) catch _ {
    return proof_only(identical(before, after))
  }

  proof same_variants(original, state, viewer, key.1, key.2)
  proof same_tied_lines(original, state, key)
  proof_only(identical(before, after))
}

// A poem's reply only reads those tables through its stanzas.
pub fn stanza_keeps_secret(
  edit state: State,
  secret: Secret,
  caller: SignedIn<Text>,
  key: StanzaKey,
) -> ProofOnly<Bool> fails nothing {
  claim result

  if secret.may_matter(state, caller, key) { return proof_only(true) }
  before =
    outcome(() => poems.stanza_view(state, access.viewer_for(state, caller, key.0), key.1, key.2))
  spec original = state
  secret.save(edit state)
  proof same_tied_lines(original, state, key)
  after =
    outcome(() => poems.stanza_view(state, access.viewer_for(state, caller, key.0), key.1, key.2))
  proof_only(identical(before, after))
}

// The same variants are fetched from any two states that agree on the stanza.
proof fn same_variants(a: State, b: State, viewer: Viewer, poem: Str, stanza: Int) {
  require every line in 1..=4 {
    a.variants.count_in(:under((viewer.circle_id(), poem, stanza, line)))
      == b.variants.count_in(:under((viewer.circle_id(), poem, stanza, line)))
  }

  require every key: VariantKey {
    if key.0 == viewer.circle_id() and key.1 == poem and key.2 == stanza {
      a.variant_at(key) == b.variant_at(key)
    }
  }

  claim if viewer.variants(a, poem, stanza) returns xs
      and viewer.variants(b, poem, stanza) returns ys {
    identical(xs, ys)
  }
}

// A stanza answers to the same lines in any two states that agree on its poem up to there.
proof fn same_tied_lines(a: State, b: State, key: StanzaKey) {
  claim if agree_up_to(a, b, key) { identical(a.tied_before(key), b.tied_before(key)) }
}

spec fn agree_up_to(a: State, b: State, key: StanzaKey) -> Bool {
  (circle, poem, last) = key
  a.pattern_at(key) == b.pattern_at(key) and every number in 1..last {
    a.pattern_at((circle, poem, number)) == b.pattern_at((circle, poem, number))
      and every line in 1..=4 {
        a.kept_at((circle, poem, number, line)) == b.kept_at((circle, poem, number, line))
      }
  }
}
