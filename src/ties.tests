import ./model { Draft, Kept, Scheme }

// This also passes on lines with small letters, which must make no difference.
fn tied(earlier: [Kept]) -> List<TiedLines> {
  earlier.map(kept => stanza.by_place(place => {
    kept.lines.get(place)
      .map(text => TiedLine { mark: kept.pattern[place], line: meter.scan(text) })
  }))
}

// Returns the stanza and line that a tie names, and whether it holds.
fn named(earlier: [Kept], mark: u8, text: Str) -> (Int, Int, Bool)? {
  find(tied(earlier), mark, :full, meter.scan(text)).map(tie => (tie.stanza, tie.line, tie.holds))
}

test "a tie names the first line that fails, or else the first of all" {
  earlier = [
    Kept { pattern: "BBBB", lines: [] },
    Kept { pattern: "bCBB", lines: ["su", "su", "gül", "tül"] },
    Kept { pattern: "BxBx", lines: ["kül", "su", "tül", "su"] },
  ]

  expect named(earlier, 'B', "bülbül") == (2, 3, true)
  expect named(earlier, 'B', "su") == (2, 3, false)
  expect named(earlier, 'B', "tül") == (2, 4, false)
  expect named(earlier, 'B', "kül") == (3, 1, false)
  expect named(earlier, each('b', 'x', 'D', '1'), "su") is none
}

test "a line that repeats the first of its digit still has to repeat the rest" {
  earlier = [Kept { pattern: "11xx", lines: ["gül-ler", "güller", "su", "su"] }]
  expect named(earlier, '1', each("GÜLLER", "gül ler")) == (1, 1, true)

  later = Kept { pattern: "1xxx", lines: ["küller", "su", "su", "su"] }
  expect named(earlier + [later], '1', "güller") == (2, 1, false)
}

test "a tie fails if either line can't be sounded out, even against its own copy" {
  odd = "gül 1"
  (ours, theirs) = each((odd, odd), (odd, "gül"), ("gül", odd), (odd, "tül"), ("tül", odd))
  earlier = [Kept { pattern: "B1xx", lines: [theirs, theirs, "su", "su"] }]
  expect named(earlier, 'B', ours) == (1, 1, false) and named(earlier, '1', ours) == (1, 2, false)
}

test "a tie is the one that a plain model finds" (
  stanzas: [(Scheme, [Draft; 4]?)],
  draft: Draft,
  strength: Strength,
) {
  earlier = stanzas.map(((scheme, drafts)) => Kept {
    pattern: scheme.pattern,
    lines: drafts.map(lines => lines.map(line => model.line(line))) else [],
  })

  for text in [model.line(draft)] + earlier.flat_map(kept => copy kept.lines) {
    for mark in "bxBC12".bytes {
      expect json.encode(find(tied(earlier), mark, strength, meter.scan(text)))
        == model.tie(earlier, mark, text, Int(strength) + 1)
    }
  }
}
