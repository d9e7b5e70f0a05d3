// Finds the combinations of variants that make a sound stanza.
import bitset { BitSet }
import ./meter { Line }
import ./stanza { Form, Place, Reading }
import ./ties { TiedLines }

// The variants of each of a stanza's lines. Variant n is at index n - 1, and is none if it's
// withdrawn.
pub type Variants = [List<Line?>; 4]

// Fits are listed in this order.
pub spec fn comes_before(a: Reading, b: Reading) -> Bool {
  (a[0], a[1], a[2], a[3]) < (b[0], b[1], b[2], b[3])
}

pub spec fn is_fit(form: Form, earlier: [TiedLines], variants: Variants, reading: Reading) -> Bool {
  [a, b, c, d] = reading
  1 <= a <= variants[0].size
    and 1 <= b <= variants[1].size
    and 1 <= c <= variants[2].size
    and 1 <= d <= variants[3].size
    and variants[0][a - 1] is some(first)
    and variants[1][b - 1] is some(second)
    and variants[2][c - 1] is some(third)
    and variants[3][d - 1] is some(fourth)
    and ties.is_sound(form, earlier, first, second, third, fourth)
}

// `found` is the sound readings from `from` up to `to`, in order.
spec fn are_fits_between(
  form: Form,
  earlier: [TiedLines],
  variants: Variants,
  found: [Reading],
  from: Reading,
  to: Reading,
) -> Bool {
  (every reading in found {
    is_fit(form, earlier, variants, reading)
      and not comes_before(reading, from)
      and comes_before(reading, to)
  })
    and (every i in 1..found.size { comes_before(found[i - 1], found[i]) })
    and every reading: Reading {
      if is_fit(form, earlier, variants, reading)
          and not comes_before(reading, from)
          and comes_before(reading, to) {
        found.has(reading)
      }
    }
}

// Returns the first `limit` sound readings, in order, beginning at `from`.
pub fn find(
  form: Form,
  earlier: [TiedLines],
  variants: Variants,
  from: Reading,
  limit: Int,
) -> List<Reading> {
  require limit >= 1
  claim result.size <= limit
  claim every reading in result {
    is_fit(form, earlier, variants, reading) and not comes_before(reading, from)
  }

  claim every i in 1..result.size { comes_before(result[i - 1], result[i]) }

  // A sound reading is only left out if it comes after the end of a full page.
  claim every reading: Reading {
    if is_fit(form, earlier, variants, reading) and not comes_before(reading, from) {
      result.has(reading) or (result.size == limit and comes_before(result[limit - 1], reading))
    }
  }

  usable = stanza.by_place(place => usable_at(form, earlier, place, variants[place]))

  // Compare each two variants once, and not once for each of the many readings that have them both.
  ab = pairings(form, variants, usable, 0, 1)
  ac = pairings(form, variants, usable, 0, 2)
  ad = pairings(form, variants, usable, 0, 3)
  bc = pairings(form, variants, usable, 1, 2)
  bd = pairings(form, variants, usable, 1, 3)
  cd = pairings(form, variants, usable, 2, 3)

  var found = List<Reading>()
  for a in 0..variants[0].size {
    // In each loop, `found` has every fit that comes before the readings that are still to be
    // tried.
    invariant found.size < limit
      and are_fits_between(form, earlier, variants, found, from, [a + 1, 1, 1, 1])

    for b in 0..variants[1].size {
      invariant found.size < limit
        and are_fits_between(form, earlier, variants, found, from, [a + 1, b + 1, 1, 1])

      if (a + 1, b + 1) < (from[0], from[1]) or not ab[a].has(b) { continue }
      var last_lines = copy ad[a]
      last_lines.retain_all(bd[b])
      for c in 0..variants[2].size {
        invariant found.size < limit
          and are_fits_between(form, earlier, variants, found, from, [a + 1, b + 1, c + 1, 1])

        // Sets are compared 64 variants at a time, so three lines that no fourth can finish cost
        // little. Otherwise a stanza with no fit would have every reading tried.
        if not (ac[a].has(c) and bc[b].has(c) and last_lines.has_any(cd[c])) { continue }
        for d in 0..variants[3].size {
          invariant found.size < limit
            and are_fits_between(form, earlier, variants, found, from, [a + 1, b + 1, c + 1, d + 1])

          if not (last_lines.has(d) and cd[c].has(d)) { continue }
          fit: Reading = [a + 1, b + 1, c + 1, d + 1]
          if fit < from { continue }
          found.push(fit)
          if found.size == limit { return found }
        }
      }
    }
  }

  found
}

// Says of each of a line's variants whether it's on offer, meets the meter and has no failed tie.
fn usable_at(form: Form, earlier: [TiedLines], place: Place, rivals: [Line?]) -> List<Bool> {
  claim result.size == rivals.size
  claim every i, rival in rivals {
    result[i]
      == (rival is some(line)
        and meter.is_in_meter(form.meter, line)
        and ties.holds(earlier, form.pattern[place], form.strength, line))
  }

  rivals.map(rival => {
    rival is some(line)
      and meter.meets(form.meter, line)
      and ties.find(earlier, form.pattern[place], form.strength, line)?.holds != false
  })
}

// Returns, for each variant at `first`, those at `second` that it can share a sound stanza with.
fn pairings(
  form: Form,
  variants: Variants,
  usable: [List<Bool>; 4],
  first: Place,
  second: Place,
) -> List<BitSet> {
  require usable[first].size == variants[first].size
    and usable[second].size == variants[second].size
  claim result.size == variants[first].size
  claim every i, partners in result {
    every j in 0..variants[second].size {
      partners.has(j)
        == (usable[first][i]
          and usable[second][j]
          and variants[first][i] is some(a)
          and variants[second][j] is some(b)
          and stanza.are_paired(form, first, a, second, b))
    }
  }

  must_agree = form.demand(first, second) is not :nothing
  (ours, others) = (variants[first], variants[second])
  List.filled_by(ours.size, i => {
    indexes_of_true(List.filled_by(others.size, j => {
      usable[first][i]
        and usable[second][j]
        and ours[i] is some(a)
        and others[j] is some(b)
        and (not must_agree or stanza.agree(form.pattern[first], form.strength, a, b))
    }))
  })
}

fn indexes_of_true(flags: [Bool]) -> BitSet {
  claim every i, flag in flags { result.has(i) == flag }

  var found = BitSet.new()
  for i, flag in flags {
    if flag { found.add(i) }
  }

  found
}
