// Finds the combinations of variants that make a sound stanza.
import bitset { BitSet }
import ./meter { Line }
import ./stanza { Form, Place }
import ./ties { TiedLines }

// The variants of each of a stanza's lines, with none in the place of one that's withdrawn.
pub type Variants = [List<Line?>; 4]

// An index into each of those four lists.
pub type Choice = (Int, Int, Int, Int)

pub spec fn is_fit(form: Form, earlier: [TiedLines], variants: Variants, choice: Choice) -> Bool {
  (a, b, c, d) = choice
  0 <= a < variants[0].size
    and 0 <= b < variants[1].size
    and 0 <= c < variants[2].size
    and 0 <= d < variants[3].size
    and variants[0][a] is some(first)
    and variants[1][b] is some(second)
    and variants[2][c] is some(third)
    and variants[3][d] is some(fourth)
    and ties.is_sound(form, earlier, first, second, third, fourth)
}

// `found` is the sound choices from `from` up to `to`, in order.
spec fn are_fits_between(
  form: Form,
  earlier: [TiedLines],
  variants: Variants,
  found: [Choice],
  from: Choice,
  to: Choice,
) -> Bool {
  (every choice in found {
    is_fit(form, earlier, variants, choice) and from <= choice and choice < to
  })
    and (every i in 1..found.size { found[i - 1] < found[i] })
    and every choice: Choice {
      if is_fit(form, earlier, variants, choice) and from <= choice and choice < to {
        found.has(choice)
      }
    }
}

// Returns the first `limit` sound choices, in order, beginning at `from`.
pub fn find(
  form: Form,
  earlier: [TiedLines],
  variants: Variants,
  from: Choice,
  limit: Int,
) -> List<Choice> {
  require limit >= 1
  claim result.size <= limit
  claim every choice in result { is_fit(form, earlier, variants, choice) and choice >= from }
  claim every i in 1..result.size { result[i - 1] < result[i] }

  // A sound choice is only left out if it comes after the end of a full page.
  claim every choice: Choice {
    if is_fit(form, earlier, variants, choice) and choice >= from {
      result.has(choice) or (result.size == limit and result[limit - 1] < choice)
    }
  }

  usable = stanza.by_place(place => usable_at(form, earlier, place, variants[place]))

  // Compare each two variants once, and not once for each of the many choices that have them both.
  ab = pairings(form, variants, usable, 0, 1)
  ac = pairings(form, variants, usable, 0, 2)
  ad = pairings(form, variants, usable, 0, 3)
  bc = pairings(form, variants, usable, 1, 2)
  bd = pairings(form, variants, usable, 1, 3)
  cd = pairings(form, variants, usable, 2, 3)

  var found = List<Choice>()
  for a in 0..variants[0].size {
    // In each loop, `found` has every fit that comes before the choices that are still to be tried.
    invariant found.size < limit
      and are_fits_between(form, earlier, variants, found, from, (a, 0, 0, 0))

    for b in 0..variants[1].size {
      invariant found.size < limit
        and are_fits_between(form, earlier, variants, found, from, (a, b, 0, 0))

      if (a, b) < (from.0, from.1) or not ab[a].has(b) { continue }
      var last_lines = copy ad[a]
      last_lines.retain_all(bd[b])
      for c in 0..variants[2].size {
        invariant found.size < limit
          and are_fits_between(form, earlier, variants, found, from, (a, b, c, 0))

        // Sets are compared 64 variants at a time, so three lines that no fourth can finish cost
        // little. Otherwise a stanza with no fit would have every choice tried.
        if not (ac[a].has(c) and bc[b].has(c) and last_lines.has_any(cd[c])) { continue }
        for d in 0..variants[3].size {
          invariant found.size < limit
            and are_fits_between(form, earlier, variants, found, from, (a, b, c, d))

          if not (last_lines.has(d) and cd[c].has(d)) or (a, b, c, d) < from { continue }
          found.push((a, b, c, d))
          if found.size == limit { return found }
        }
      }
    }
  }

  found
}

// Says of each of a line's variants whether it's on offer, meets the meter and has no failed tie.
fn usable_at(form: Form, earlier: [TiedLines], place: Place, rivals: [Line?]) -> List<Bool> {
  claim result.size == rivals.size
  claim every i, rival in rivals {
    result[i]
      == (rival is some(line)
        and meter.is_in_meter(form.meter, line)
        and ties.holds(earlier, form.pattern[place], form.strength, line))
  }

  rivals.map(rival => {
    rival is some(line)
      and meter.meets(form.meter, line)
      and ties.find(earlier, form.pattern[place], form.strength, line)?.holds != false
  })
}

// Returns, for each variant at `first`, those at `second` that it can share a sound stanza with.
fn pairings(
  form: Form,
  variants: Variants,
  usable: [List<Bool>; 4],
  first: Place,
  second: Place,
) -> List<BitSet> {
  require usable[first].size == variants[first].size
    and usable[second].size == variants[second].size
  claim result.size == variants[first].size
  claim every i, partners in result {
    every j in 0..variants[second].size {
      partners.has(j)
        == (usable[first][i]
          and usable[second][j]
          and variants[first][i] is some(a)
          and variants[second][j] is some(b)
          and stanza.are_paired(form, first, a, second, b))
    }
  }

  must_agree = form.demand(first, second) is not :nothing
  (ours, others) = (variants[first], variants[second])
  List.filled_by(ours.size, i => {
    indexes_of_true(List.filled_by(others.size, j => {
      usable[first][i]
        and usable[second][j]
        and ours[i] is some(a)
        and others[j] is some(b)
        and (not must_agree or stanza.agree(form.pattern[first], form.strength, a, b))
    }))
  })
}

fn indexes_of_true(flags: [Bool]) -> BitSet {
  claim every i, flag in flags { result.has(i) == flag }

  var found = BitSet.new()
  for i, flag in flags {
    if flag { found.add(i) }
  }

  found
}
