// What's stored under a key, for the claims on the routes. No running code uses these.
part of state

pub spec fn State.variant_at(self, key: VariantKey) -> Variant? {
  @variants.row(key)?.read(private_rows.read_as(key.0))
}

pub spec fn State.reading_at(self, key: StanzaKey) -> Reading? {
  @readings.row(key)?.read(private_rows.read_as(key.0))?.variants
}

pub spec fn State.poem_at(self, key: (Text, Text)) -> Poem? {
  @poems.row(key)?.read(private_rows.read_as(key.0))
}

pub spec fn State.form_at(self, key: StanzaKey) -> Form? {
  reader = private_rows.read_as(key.0)
  poem = try @poems.row((key.0, key.1))?.read(reader)
  stored = try @stanzas.row(key)?.read(reader)
  Form { meter: poem.meter, pattern: stored.pattern, strength: poem.strength }
}

pub spec fn State.pattern_at(self, key: StanzaKey) -> Pattern? {
  @stanzas.row(key)?.read(private_rows.read_as(key.0))?.pattern
}

// The variant of this line that's in its stanza's kept reading.
pub spec fn State.kept_at(self, key: LineKey) -> Variant? {
  (circle, poem, stanza, line) = key
  reading = try @reading_at((circle, poem, stanza))
  @variant_at((circle, poem, stanza, line, try reading.get(line - 1)))
}

pub spec fn State.tied_line_at(self, key: StanzaKey, place: Place) -> TiedLine? {
  mark = (try @pattern_at(key))[place]
  kept = try @kept_at((key.0, key.1, key.2, place + 1))
  if mark is 'a'..='z' { none } else { TiedLine { mark, line: meter.scan(kept.text) } }
}

// All that a stanza's lines may answer to outside it.
pub spec fn State.tied_before(self, key: StanzaKey) -> [TiedLines] {
  if @pattern_at(key) is some(pattern) and pattern.bytes.all(mark => mark is 'a'..='z') {
    return []
  }

  range_list(1, key.2).map(number => {
    earlier = (key.0, key.1, number)
    [
      @tied_line_at(earlier, 0),
      @tied_line_at(earlier, 1),
      @tied_line_at(earlier, 2),
      @tied_line_at(earlier, 3),
    ]
  })
}

// `listed` has as many variants as the line does, each in the place of its number.
pub spec fn State.are_variants_of(self, key: LineKey, listed: [Variant]) -> Bool {
  (circle, poem, stanza, line) = key
  listed.size == @variants.count_in(:under((circle, poem, stanza, line)))
    and every i, variant in listed { @variant_at((circle, poem, stanza, line, i + 1)) == variant }
}

// A list of this line's variants 1 to `count` leaves none out, in any state that the routes can
// save.
pub spec fn State.has_only_variants_up_to(self, key: LineKey, count: Int) -> Bool {
  (circle, poem, stanza, line) = key
  not @has_no_holes() or every number: Int {
    if @variant_at((circle, poem, stanza, line, number)) is not none { 1 <= number <= count }
  }
}

// Each line's variants are numbered from 1 up to their count.
pub spec fn State.has_no_holes(self) -> Bool {
  every key: VariantKey {
    (circle, poem, stanza, line, number) = key
    (@variants.row(key) is not none)
      == (1 <= number <= @variants.count_in(:under((circle, poem, stanza, line))))
  }
}
