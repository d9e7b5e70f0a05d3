// The stored data, and the rules that it follows. Rows are kept in memory, and each change is
// synced to a log on disk before its response is sent.
import unicode
import server/private_rows { Private }
import server/saved_state { Tx }
import server/store

// Says whether `text` shows something, on a single line of at most `max_chars` characters.
fn is_one_line(text: Str, max_chars: Int) -> Bool {
  text.char_count() <= max_chars
    and not unicode.trim(text).is_empty()
    and not text.chars.any(c => Int(c) < 0x20 or Int(c) is 0x7f..=0x9f | 0x2028 | 0x2029)
}

pub type Title = Text where is_one_line(it, 200), "must be one line of 1 to 200 characters"

pub data Circle { name: Title, host: Text }

// Every row belongs to a circle, whose id is the row's owner and the first part of its key. Only
// access.stet and the rules below can look inside a row.
pub type State { pub circles: store.Table<Text, Private<Circle>> = store.Table() }
pub State is store.Tables

pub const database = saved_state.Database<State>.new()

pub State is saved_state.Stored {
  keeps_members = true

  // This runs after every change, whichever route made it. If a rule is broken, nothing is saved.
  fn rules(before: State, after: State, edit tx: Tx) {
    // A new table won't compile until it's listed here.
    State { circles } = after

    hosted_by_founder = circles.all_changes(before.circles, (id, was, now) => {
      was is none and now?.read(private_rows.read_as(id))?.host == tx.user_id
    })

    tx.guard_rule("a circle's founder is its host for good", hosted_by_founder)
  }
}
