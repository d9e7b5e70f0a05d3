// What each mark of a pattern means. The specifications in stanza.stet, ties.stet and the rest list
// the marks for themselves, so that a slip here can't get past the claims.

// What's asked of two lines that have the same mark.
pub type Demand = nothing | rhyme | repeat

// A mark that's carried asks the same of the lines in other stanzas, which makes a tie.
pub table Kind | demand: Demand | is_carried: Bool {
  free         | :nothing       | false
  small_letter | :rhyme         | false
  capital      | :rhyme         | true
  digit        | :repeat        | true
}

pub table kind_of(mark: u8) -> Kind {
  'x'       => :free
  'A'..='Z' => :capital
  '1'..='9' => :digit
  else      => :small_letter
}
