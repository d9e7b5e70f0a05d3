// Why a poem of sound stanzas holds together: of any two lines, the later one answers to the other.
part of poems

// The stanza has a sound reading, if it exists.
spec fn is_kept_sound(state: State, key: StanzaKey) -> Bool {
  opaque
  state.form_at(key) is none
    or (state.reading_at(key) is some(kept) and readings.is_fit(state, key, kept))
}

proof fn sound_stanzas_are_joined(state: State, circle: Str, poem: Str) {
  spec are_sound = every number: Int { is_kept_sound(state, (circle, poem, number)) }
  claim every pair: ((Int, Place), (Int, Place)) {
    if are_sound and pair.0.0 >= 1 and pair.0 < pair.1 {
      are_joined(state, circle, poem, pair.0, pair.1)
    }
  } by {
    sound_lines_are_joined(state, circle, poem, pair.0, pair.1)
  }
}

proof fn sound_lines_are_joined(
  state: State,
  circle: Str,
  poem: Str,
  first: (Int, Place),
  second: (Int, Place),
) {
  spec key = (circle, poem, second.0)

  require first.0 >= 1 and first < second
  require is_kept_sound(state, (circle, poem, first.0)) and is_kept_sound(state, key)

  claim are_joined(state, circle, poem, first, second)

  if first.0 < second.0
      and state.form_at(key) is some(form)
      and form.pattern[second.1] is not 'a'..='z'
      and state.tied_line_at((circle, poem, first.0), first.1) is some(other)
      and other.mark == form.pattern[second.1] {
    prove ties.answered(state.tied_before(key), other.mark, (first.0, first.1 + 1)) == other.line
  }
}
