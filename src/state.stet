// The stored data. Rows are kept in memory, and each change is synced to a log on disk before its
// response is sent. The rules that every change has to follow are in state_rules.stet.
part state_rules, specs/state, proofs/state

import server/private_rows { Private }
import server/saved_state { Tx }
import server/store
import ./meter { Meter }
import ./rhyme { Strength }
import ./stanza { Form, Pattern, Place, Reading, VariantNumber }
import ./texts { LineText, Title }
import ./ties { TiedLine, TiedLines }

pub const max_stanzas = 100

pub data Circle { name: Title, host: Text }

// A member's place in a circle. The host has one too.
pub data Seat { name: Text }

pub data Poem { title: Title, meter: Meter, strength: Strength }
pub data Stanza { pattern: Pattern }

// Stanzas, lines and a line's variants are each numbered from 1.
pub type LineNumber = Int where 1 <= it <= 4

// One wording of a line, exactly as it was sent. `rewrites` is the variant that its poet worked
// from. A withdrawn variant keeps its row, so its number stays taken and the quotas count it.
pub data Variant {
  text: LineText,
  poet: Text,
  poet_name: Text,
  rewrites: VariantNumber?,
  written_at: Moment,
  is_withdrawn: Bool = false,
}

pub data KeptReading { variants: Reading }

pub type StanzaKey = (Text, Text, Int)  // a circle, a poem and a stanza
pub type LineKey = (Text, Text, Int, Int)
pub type VariantKey = (Text, Text, Int, Int, Int)

pub data CircleIndexes { host: store.Index<Text> }

pub CircleIndexes is store.Indexes<Text, Private<Circle>> {
  fn add_keys(edit self, _id: Text, stored: Private<Circle>) {
    @host.add(stored.read_for_index(@host).host)
  }
}

pub data SeatIndexes { member: store.Index<Text> }

pub SeatIndexes is store.Indexes<(Text, Text), Private<Seat>> {
  fn add_keys(edit self, key: (Text, Text), _stored: Private<Seat>) { @member.add(key.1) }
}

pub data VariantIndexes { poet: store.Index<Text>, poet_and_line: store.Index<(Text, LineKey)> }

pub VariantIndexes is store.Indexes<VariantKey, Private<Variant>> {
  fn add_keys(edit self, key: VariantKey, stored: Private<Variant>) {
    (circle, poem, stanza, line, _) = key
    poet = stored.read_for_index(@poet).poet
    @poet.add(poet)
    @poet_and_line.add((poet, (circle, poem, stanza, line)))
  }
}

// Every row belongs to a circle, whose id is the row's owner and the first part of its key. Only
// access.stet and the rules can look inside a row.
pub type State {
  pub circles: store.Table<Text, Private<Circle>, store.InMemory, CircleIndexes> = store.Table(),

  // By circle and member.
  pub seats: store.Table<(Text, Text), Private<Seat>, store.InMemory, SeatIndexes> = store.Table(),

  // By circle and poem.
  pub poems: store.Table<(Text, Text), Private<Poem>> = store.Table(),
  pub stanzas: store.Table<StanzaKey, Private<Stanza>> = store.Table(),
  pub variants: store.Table<VariantKey, Private<Variant>, store.InMemory, VariantIndexes> =
    store.Table(),
  pub readings: store.Table<StanzaKey, Private<KeptReading>> = store.Table(),
}

pub State is store.Tables

pub const database = saved_state.Database<State>.new()

pub fn State.is_host(self, circle: Str, member: Str) -> Bool {
  @circles.get(circle) is some(stored) and stored.read(private_rows.read_as(circle))?.host == member
}
