// Takes generated actions on the server and on a plain model of a poem, and compares the two. The
// model of the verse itself is src/model.tests.
import json
import server/scenarios { kill, start }
import ../main { with_server }
import ../model { Scheme }
import ../rhyme { Strength }
import ../ties { Tie }
import ./helpers {
  admit, found_circle, is_sound, keep, page_through, refusal_of, sign_up, start_poem, withdraw,
  write_line,
}

// What two poets can do to a poem of three stanzas. Ann is the host.
type Poet = ann | bo
type StanzaIndex = Int where 0 <= it < 3
type Place = Int where 0 <= it < 4
type Number = Int where 1 <= it <= 3

type Action =
  | add(Poet, StanzaIndex, Place, model.Draft)
  | choose(Poet, StanzaIndex, [Number; 4])
  | withdraw(Poet, StanzaIndex, Place, Number)
  | crash

type Actions = List<Action> where it.size <= 12

data ModelStanza {
  scheme: Scheme,
  texts: [List<Text>; 4] = [[], [], [], []],
  poets: [List<Poet>; 4] = [[], [], [], []],
  withdrawn: Set<(Int, Int)> = Set(),  // by place and number
  kept: [Int; 4]? = none,
}

fn ModelStanza.has(self, numbers: [Int; 4]) -> Bool {
  [0, 1, 2, 3].all(i => numbers[i] <= @texts[i].size)
}

fn ModelStanza.has_withdrawn(self, numbers: [Int; 4]) -> Bool {
  [0, 1, 2, 3].any(i => @withdrawn.has((i, numbers[i])))
}

// Returns the status of the reply.
fn ModelStanza.withdraw(edit self, poet: Poet, place: Int, number: Int) -> Int {
  if number > @texts[place].size { return 404 }
  if @poets[place][number - 1] != poet { return 403 }
  if @kept is some(numbers) and numbers[place] == number { return 409 }
  @withdrawn.add((place, number))
  204
}

data ShownVariant is json.Json { number: Int, text: Text, tie: Tie? }
data ShownReading is json.Json { sound: Bool, lines: List<ShownVariant> }

data ModelPoem { stanzas: List<ModelStanza>, letters: Int }

fn ModelPoem.kept_before(self, at: Int) -> List<model.Kept> {
  @stanzas[..at].map(stanza => model.Kept {
    pattern: stanza.scheme.pattern,
    lines: stanza.kept.map(numbers => [0, 1, 2, 3].map(i => copy stanza.texts[i][numbers[i] - 1]))
      else [],
  })
}

fn ModelPoem.variant(self, at: Int, place: Int, number: Int) -> ShownVariant {
  text = @stanzas[at].texts[place][number - 1]
  tie = model.tie(@kept_before(at), @stanzas[at].scheme.pattern[place], text, @letters)
  ShownVariant { number, text, tie: json.decode<Tie?>(tie) }
}

fn ModelPoem.fits(self, at: Int) -> List<[Int; 4]> {
  model.tied_fits(@kept_before(at), @stanzas[at].texts, @stanzas[at].scheme, @letters)
    .filter(numbers => not @stanzas[at].has_withdrawn(numbers))
}

fn ModelPoem.reading(self, at: Int, numbers: [Int; 4]) -> ShownReading {
  lines = [0, 1, 2, 3].map(place => @variant(at, place, numbers[place]))
  ShownReading { sound: @fits(at).has(numbers), lines }
}

type FirstDrafts = [[model.Drafts; 4]; 3]

fn compare_with_model(
  schemes: [Scheme; 3],
  strength: Strength,
  first_drafts: FirstDrafts,
  actions: [Action],
) {
  with_server(() => {
    ann = sign_up("ann")
    circle = found_circle(ann)
    poets = [ann, admit(ann, circle, "bo").0]
    patterns = schemes.map(scheme => "{scheme.pattern}")
    poem = start_poem(ann, circle, [1, 1], patterns, strength.name)
    stanzas = schemes.map(scheme => ModelStanza { scheme })
    var expected = ModelPoem { stanzas, letters: Int(strength) + 1 }, steps = List<Action>()
    for at, lines in first_drafts {
      for place, drafts in lines {
        steps.append(drafts.map<Action>(draft => :add(:bo, at, place, draft)))
      }
    }

    for step in steps + actions {
      match step {
        :add(poet, at, place, draft) => {
          reply =
            write_line(poets[Int(poet)], "{poem}/stanzas/{at + 1}", place + 1, model.line(draft))
          expected.stanzas[at].texts[place].push(model.line(draft))
          expected.stanzas[at].poets[place].push(poet)
          number = expected.stanzas[at].texts[place].size
          expect json.decode<ShownVariant>(reply.body) == expected.variant(at, place, number)
        }
        :choose(poet, at, [a, b, c, d]) => {
          numbers: [Int; 4] = [a, b, c, d]
          trial = poets[Int(poet)].get("{poem}/stanzas/{at + 1}/trial?variants={a},{b},{c},{d}")
          kept = keep(poets[Int(poet)], "{poem}/stanzas/{at + 1}", "{a},{b},{c},{d}")
          if not expected.stanzas[at].has(numbers) {
            expect refusal_of(trial) == (422, "unknown_variant")
          } else if expected.stanzas[at].has_withdrawn(numbers) {
            expect refusal_of(trial) == (422, "withdrawn_variant")
          } else {
            expect trial.status() == 200
            expect json.decode<ShownReading>(trial.body) == expected.reading(at, numbers)
          }

          expect kept.status() == if poet is :ann { trial.status() } else { 403 }
          if kept.status() == 200 {
            expect kept.body == trial.body
            expected.stanzas[at].kept = numbers
          }
        }
        :withdraw(poet, at, place, number) => {
          reply = withdraw(poets[Int(poet)], "{poem}/stanzas/{at + 1}", place + 1, number)
          expect reply.status() == expected.stanzas[at].withdraw(poet, place, number)
        }
        :crash => {
          kill()
          start([])
        }
      }
    }

    var is_whole = true
    for at, written in expected.stanzas {
      stanza = "{poem}/stanzas/{at + 1}"
      expect page_through(ann, stanza, 7) == expected.fits(at)
      reading = written.kept.map(numbers => expected.reading(at, numbers))
      expect json.decode<ShownReading?>(ann.get(poem).json_at("stanzas.{at}.reading")) == reading
      if reading?.sound != true { is_whole = false }

      lines = ann.get("{stanza}/lines")
      for place, texts in written.texts {
        expect lines.int_at("lines.{place}.variants.size") == texts.size
        for number in 1..=texts.size {
          shown = lines.json_at("lines.{place}.variants.{number - 1}")
          if written.withdrawn.has((place, number)) {
            expect shown == "\{\"number\":{number},\"withdrawn\":true}"
          } else {
            expect json.decode<ShownVariant>(shown) == expected.variant(at, place, number)
          }
        }
      }
    }

    expect is_sound(ann, poem) == is_whole
  })
}

test "the server agrees with a plain model" (
  schemes: [Scheme; 3],
  strength: Strength,
  first_drafts: FirstDrafts,
  actions: Actions,
) with scenarios {
  set_time_limit(120s)
  compare_with_model(schemes, strength, first_drafts, actions)
}

// Every stanza is tied and kept before the actions begin, so most of those change some tie.
test "the server agrees with a plain model of a tied poem" (
  is_chorus: Bool,
  strength: Strength,
  first_drafts: FirstDrafts,
  actions: Actions,
) with scenarios {
  set_time_limit(120s)
  schemes: [Scheme; 3] = if is_chorus {
    [:chorus, :mixed, :last_chorus]
  } else {
    [:opening, :both_cases, :closing]
  }

  keeps: [Action; 3] = [
    :choose(:ann, 2, [1, 1, 1, 1]),
    :choose(:ann, 0, [1, 1, 1, 1]),
    :choose(:ann, 1, [1, 1, 1, 1]),
  ]
  compare_with_model(schemes, strength, first_drafts, keeps + actions)
}
