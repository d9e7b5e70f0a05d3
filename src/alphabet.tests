const capitals = "ABCÇDEFGĞHIİJKLMNOÖPRSŞTUÜVYZ"
const small_letters = "abcçdefgğhıijklmnoöprsştuüvyz"

test "each of the 29 letters is read as itself, in either case" {
  expected = small_letters.char_list().map(c => Role.letter(c))
  expect small_letters.char_list().map(c => role_of(c)) == expected
  expect capitals.char_list().map(c => role_of(c)) == expected
  expect lower(capitals) == small_letters
}

expect small_letters.char_list().filter(c => is_vowel(c)) == "aeıioöuü".char_list()

expect "âÂîÎôÔûÛ".char_list().map(c => role_of(c))
  == "aaiioouu".char_list().map(c => Role.letter(c))

// The third is Cyrillic, and the last can't be seen, but turns the text around.
expect role_of(each('7', 'é', '\u{430}', '%', '\u{202e}')) == :unknown

test "a letter is the same however it was typed" {
  expect lower(each("İZ", "I\u{307}Z", "i\u{307}z", "iz")) == "iz"
  expect lower(each("IŞIK", "IS\u{327}IK", "ışık")) == "ışık"
  expect lower(each("MİLLÎ", "MİLLI\u{302}")) == "millî"
}
