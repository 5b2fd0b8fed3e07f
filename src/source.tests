import random { Rng }

fn first_line(text: Str) -> Line { lines(text).first() else panic("the test's text has a line") }

test "blank lines and comments are skipped, but still counted" {
  found = lines("\u{feff}# a comment\r\n\r\n\tscreen \"Room #1\"# another\r\nlast")
  expect found.map(line => line.number) == [3, 4]
  expect found[0].tokens == [:word("screen"), :quoted("Room #1", true)]
}

test "a word is read whole or refused, and a comment takes nothing from it" (seed: u64) {
  var rng = random.new(seed)
  pieces: List<Text> = ["a", "2", "-", "#", ".", "/", ";", "'", "\\", "\u{e9}", "\u{200b}"]
  for _ in 0..100 {
    word = "a" + List.filled_by(rng.below(4), _ => one_of(edit rng, pieces)).join("")
    blank = one_of(edit rng, blanks)
    comment = one_of(edit rng, ["", "{blank}#", "{blank}#{word} \""])
    text = "#{word}\n\"#\"#{word}\n\"#\"{word}{blank}last{comment}"
    if word.has('#') {
      expect lines(text) fails Mistake { line: 3, .. }
    } else {
      expect lines(text).map(line => line.tokens)
        == [[:quoted("#", true)], [:quoted("#", true), :word(word), :word("last")]]
    }
  }
}

test "a label keeps its backslashes, undoubles its quotes and loses spare blanks" {
  expect first_line(`" Use  ""C:\Temp"" "`).tokens == [:quoted(`Use "C:\Temp"`, false)]
}

// Each of these has to stay as it is, including the joiners that change how their neighbors look.
const visible: List<Text> = [
  "a",
  "A",
  "#",
  "\u{e9}",
  "\u{1ec7}",
  "\u{d55c}",
  "\u{b2}",
  "\u{2026}",
  "\u{645}\u{6cc}\u{200c}\u{634}",
  "\u{1f469}\u{200d}\u{1f4bb}",
  "\u{2699}\u{fe0f}",
]

const invisible: List<Text> = ["", "\u{ad}", "\u{200b}", "\u{2060}", "\u{feff}"]

// Every kind of blank that a line may hold.
const blanks = List
  .filled_by(0x3001, code => Char.of(u32(code)))
  .filter_map(c => c)
  .filter(c => c == '\t' or (c.is_space() and not c.is_unsafe_to_print()))
  .map(c => "{c}")

fn one_of(edit rng: Rng, choices: [Text]) -> Text { choices[rng.below(choices.size)] }

// Another way to write a label, which a reader couldn't tell from it.
fn respelled(edit rng: Rng, label: Str) -> Text {
  var text = ""
  for c in " {if rng.below(2) == 0 { unicode.nfd(label) } else { label }} ".chars {
    for _ in 0..if c == ' ' { rng.between(1, 3) } else { 1 } {
      text.add(one_of(edit rng, invisible))
      text.add(if c == ' ' { one_of(edit rng, blanks) } else { "{c}" })
    }
  }

  text
}

test "a label is read by how it looks, and keeps all that can be seen" (seed: u64) {
  var rng = random.new(seed), words = List<Text>()
  for _ in 0..rng.between(1, 3) {
    words.push(one_of(edit rng, visible) + one_of(edit rng, visible))
  }

  label = words.join(" ")
  expect first_line("\"{respelled(edit rng, label)}\"").tokens == [:quoted(label, false)]
  expect first_line("\"{label}\"").tokens == [:quoted(label, true)]
  expect lines("\"{respelled(edit rng, "")}\"") fails Mistake { line: 1, .. }
}

test "a broken label is refused" {
  expect lines("a\n\"b") fails Mistake { line: 2, message: "a closing quote is missing" }
  expect lines(`" "`) fails Mistake { line: 1, message: "there's nothing between the quotes" }
  expect lines("\"\u{1b}[2J\"") fails Mistake {
    line: 1,
    message: "this line has a control character in it",
  }
}

test "a line is read from left to right" {
  var line = first_line(`switch "Wi-Fi" sets wi-fi`)
  expect not line.accept("button") and line.accept("switch")
  expect line.quoted("a label") == "Wi-Fi"
  expect line.end() fails Mistake { message: "expected the end of the line, but found `sets`", .. }
  line.keyword("sets")
  expect line.name("a setting") == "wi-fi"
  expect line.end() succeeds
  expect line.keyword("to") fails Mistake { message: "expected `to`, but the line ends", .. }
}

test "a name can't hold a path, a capital or a label" {
  var line = first_line(each("../up", "a.b", "Theme", `"theme"`))
  expect line.name("a task") fails Mistake { line: 1, .. }
}
