import tasks
import ./model { Drafts, Scheme }
import ./rhyme { Strength }

fn scanned(texts: [List<Text>; 4]) -> Variants {
  stanza.by_place(i => texts[i].map<Line?>(text => meter.scan(text)))
}

const form = Form { meter: [2, 2], pattern: "abab", strength: :full }

fn sample() -> Variants {
  scanned([
    ["yüce bir dağ", "derin bir su", "açan bir gül"],
    ["akan dere"],
    ["yanan bir kül", "yeşil bir bağ", "yemyeşil bağ"],
    ["gelir bize", "nice kere"],
  ])
}

test "variants fit only with their own partners" {
  expect find(form, [], sample(), [1, 1, 1, 1], 9) == [[1, 1, 2, 2], [3, 1, 1, 2]]
}

test "a page begins at its cursor, which needn't be a fit" {
  expect find(form, [], sample(), [1, 1, 2, 2], 1) == [[1, 1, 2, 2]]
  expect find(form, [], sample(), [1, 1, 2, 3], 1) == [[3, 1, 1, 2]]
  expect find(form, [], sample(), [10, 10, 10, 10], 1).is_empty()
}

fn second_variant_at(place: Place) -> Reading {
  stanza.by_place<stanza.VariantNumber>(i => if i == place { 2 } else { 1 })
}

test "a variant whose tie fails is in no fit, whichever its place" {
  place = each(0..4)
  tied = Form { ..form, pattern: ["Axxx", "xAxx", "xxAx", "xxxA"][place] }
  earlier: [TiedLines] = [[none, ties.TiedLine { mark: 'A', line: meter.scan("tül") }, none, none]]
  texts: [List<Text>; 4] = stanza.by_place(i => {
    if i == place { ["yüce bir dağ", "açan bir gül"] } else { ["akan dere"] }
  })

  expect find(tied, earlier, scanned(texts), [1, 1, 1, 1], 9) == [second_variant_at(place)]
}

test "a withdrawn variant is in no fit, whichever its place, and the others keep their numbers" {
  place = each(0..4)
  var variants = scanned(stanza.by_place(i => {
    List.filled<Text>(if i == place { 2 } else { 1 }, "akan dere")
  }))

  variants[place][0] = none
  expect find(Form { ..form, pattern: each("xxxx", "1111") }, [], variants, [1, 1, 1, 1], 9)
    == [second_variant_at(place)]
}

test "nothing fits while a line is unwritten" {
  var variants = sample()
  variants[each(0..4)] = []
  expect find(form, [], variants, [1, 1, 1, 1], 9).is_empty()
}

test "the fits are those that a plain model finds" (
  drafts: [Drafts; 4],
  scheme: Scheme,
  strength: Strength,
) {
  texts = stanza.by_place(i => drafts[i].map(draft => model.line(draft)))
  expected = model.fits(texts, scheme, Int(strength) + 1)
  drawn = Form { meter: [1, 1], pattern: scheme.pattern, strength }
  found = find(drawn, [], scanned(texts), [1, 1, 1, 1], 256)
  expect found.map<[Int; 4]>(([a, b, c, d]) => [a, b, c, d]) == expected
}

// Fails if the search takes a second of CPU time, which a test counts in steps on any machine. Each
// line's texts are repeated until it has the 200 variants that the quota allows.
fn find_in_full_stanza(
  held_to: Form,
  texts: [List<Text>; 4],
  earlier: [TiedLines] = [],
) -> List<Reading> {
  variants = scanned(stanza.by_place(place => {
    List.filled_by(200, i => copy texts[place][i % texts[place].size])
  }))

  tasks.isolated(limits: tasks.Limits { cpu: :total(1s) }, () => {
    find(held_to, earlier, variants, [1, 1, 1, 1], 201)
  })
}

test "a full stanza whose last couplet doesn't rhyme is searched quickly" {
  texts: [List<Text>; 4] = [["yüce bir dağ"], ["yeşil bir bağ"], ["akan dere"], ["açan bir gül"]]
  expect find_in_full_stanza(Form { ..form, pattern: "aabb" }, texts).is_empty()
}

// The four lines rhyme, until each variant of one of them is spoiled: it misses the meter, or it
// repeats another line, and so clashes with that line alone. Every mix of those faults is tried.
test "a full stanza is searched quickly, whichever lines keep it from fitting" {
  set_time_limit(120s)
  lines = ["yüce bir dağ", "yeşil bir bağ", "yeni bir çağ", "ince bir ağ"]
  held_to = Form { ..form, pattern: "aaaa" }
  var texts: [List<Text>; 4] = stanza.by_place(place => [copy lines[place]])
  (spoiled, faults) = (each(0..4), each(0..16))
  if faults > 0 {
    texts[spoiled] = [0, 1, 2, 3]
      .filter(place => (faults >> place) & 1 == 1)
      .map(place => if place == spoiled { "yüce dağ" } else { lines[place] })
  }

  expect find_in_full_stanza(held_to, texts).size == if faults == 0 { 201 } else { 0 }
}

test "a full stanza is searched quickly, though it answers to all of 99 others" {
  set_time_limit(120s)
  kept = ties.TiedLine { mark: 'A', line: meter.scan("yüce bir sağ") }
  earlier = List.filled<TiedLines>(99, [kept, kept, kept, kept])
  texts: [List<Text>; 4] = [["yüce bir dağ"], ["yeşil bir bağ"], ["yeni bir çağ"], ["ince bir ağ"]]
  expect find_in_full_stanza(Form { ..form, pattern: "AAAA" }, texts, earlier).size == 201
}
