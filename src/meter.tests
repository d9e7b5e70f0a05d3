fn spelled(text: Str) -> List<Text> { scan(text).words.map(word => spell(word)) }

expect spelled("  Gel, gör—beni “AŞK” n'eyledi!") == ["gel", "gör", "beni", "aşk", "neyledi"]
expect spelled("Bâd-ı sabâ İzmir’e") == ["badı", "saba", "izmire"]
expect spelled("ILIK ilik I\u{307}LI\u{307}K") == ["ılık", "ilik", "ilik"]
expect spelled(each("", "…", " - ")).is_empty()

expect syllables(scan("Uzun ince bir yoldayım").words) == 8
expect syllables(scan("saat şiir dağ tren").words) == 6

test "a line needs the exact count of syllables" {
  expect meets([6, 5], scan("Benim sadık yârim kara topraktır"))
  expect not meets([6, 5], scan("Benim sadık yârim kara toprak"))
  expect not meets([6, 5], scan("Benim sadık yârim kara topraklardır"))
  expect not meets([1], scan("…"))
}

test "every pause has to fall between words" {
  line = scan("Benim sadık yârim kara topraktır")
  expect meets([4, 4, 3], line) and meets([11], line)
  expect missed_pauses([3, 3, 3, 2], line) == [3, 9]
  expect not meets([5, 6], line)
}

test "an apostrophe or a hyphen makes no pause" {
  expect not meets(
    [3, 4],
    scan(each("Ankara'ya gidelim", "Ankara’ya gidelim", "Ankara-ya gidelim")),
  )
  expect meets([4, 3], scan("Ankara'ya gidelim"))
}

test "a line that can't be sounded out meets no meter" {
  line = scan("Uzun ince 40 bir yoldayım")
  expect line.unknown == ['4', '0'] and not meets([4, 4], line)
}
