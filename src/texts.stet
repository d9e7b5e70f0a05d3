// What makes a text acceptable, whether it's a title, a name or a line of verse.
import unicode
import ./alphabet

// Says whether `text` isn't blank, and is a single line of at most `max_chars` characters.
fn is_one_line(text: Str, max_chars: Int) -> Bool {
  text.char_count() <= max_chars
    and not unicode.trim(text).is_empty()
    and not text.chars.any(c => Int(c) < 0x20 or Int(c) is 0x7f..=0x9f | 0x2028 | 0x2029)
}

// A poem's title, or a circle's name.
pub type Title = Text where is_one_line(it, 200), "must be one line of 1 to 200 characters"

// An account's name as a host types it, to look it up. Signing up has stricter rules of its own.
pub type AccountName = Text where is_one_line(it, 200), "must be one line of 1 to 200 characters"

// A line of verse as it's stored.
pub type LineText = Text where is_one_line(it, 200), "must be one line of 1 to 200 characters"

// A line as a poet sends it. LineText can't be this strict, since saved data may have a line that
// shows nothing.
pub type NewLineText = LineText
  where not shows_nothing(it), "must be one line of 1 to 200 characters"

fn shows_nothing(line: Str) -> Bool {
  line.chars.all(c => c.is_space() or alphabet.is_invisible(c) or c == '\u{ad}')
}
