fn first_line(text: Str) -> Line { lines(text).first() else panic("the test's text has a line") }

test "blank lines and comments are skipped, but still counted" {
  found = lines("\u{feff}# a comment\r\n\r\n\tscreen \"Room #1\"# another\r\nlast")
  expect found.map(line => line.number) == [3, 4]
  expect found[0].tokens == [:word("screen"), :quoted("Room #1")]
}

test "a label keeps its backslashes, undoubles its quotes and loses spare blanks" {
  expect first_line(`" Use  ""C:\Temp"" "`).tokens == [:quoted(`Use "C:\Temp"`)]
}

test "a broken label is refused" {
  expect lines("a\n\"b") fails Mistake { line: 2, message: "a closing quote is missing" }
  expect lines(`" "`) fails Mistake { line: 1, message: "there's nothing between the quotes" }
  expect lines("\"\u{1b}[2J\"") fails Mistake {
    line: 1,
    message: "this line has a control character in it",
  }
}

test "a line is read from left to right" {
  var line = first_line(`switch "Wi-Fi" sets wi-fi`)
  expect not line.accept("button") and line.accept("switch")
  expect line.quoted("a label") == "Wi-Fi"
  expect line.end() fails Mistake { message: "expected the end of the line, but found `sets`", .. }
  line.keyword("sets")
  expect line.name("a setting") == "wi-fi"
  expect line.end() succeeds
  expect line.keyword("to") fails Mistake { message: "expected `to`, but the line ends", .. }
}

test "a name can't hold a path, a capital or a label" {
  var line = first_line(each("../up", "a.b", "Theme", `"theme"`))
  expect line.name("a task") fails Mistake { line: 1, .. }
}
