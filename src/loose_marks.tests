import random

fn before_code(text: Str) -> Text { escape_before(text, "type `]:\")`.") }

test before_code {
  "By the ` key"           => "By the \\` key"
  "**By** `a` and ``"      => "**By** `a` and \\`\\`"
  "[A](a`b) and `c`"       => "[A](a\\`b) and `c`"
  `See [this](a.md "Title` => `See [this]\(a.md "Title`
  `[A](a\ "b)`             => `[A]\(a\ "b)`
  "[a [b"                  => `\[a \[b`
}

test "Markdown that leaves nothing open is kept as it is" {
  text = each(
    "Below `Ctrl+S` and `` ` ``",
    "By the \\` key",
    "By `[` and `](`",
    `In [the bar](bar_(top).md "The \"bar\" (new)"), by ![a bell](bell.png)`,
    "Under [Advanced] (or More)",
    "By * and _ and ( and ]",
  )

  expect before_code(text) == text
}

test "a loose mark is kept as it is if nothing after it could close it" {
  text = each("By the ` key", "By the [ key", `See [this](a.md "Title`)
  expect escape_before(text, "Click **OK**.") == text
  expect escape_before("By the ` or [ key", "Click **Size (MB)**.") == "By the ` or [ key"
}

// A plain reading of a whole line by CommonMark's rules, which shares no code with the module. It
// gives where each span of code, link's target or defined label starts and ends.
fn spans_in(line: [u8]) -> List<(Int, Int)> {
  var spans = List<(Int, Int)>(), at = 0, open_count = 0
  if line[0] == '[' and unescaped(line, 1, "[]") is some(end) and line[end..].starts_with("]:") {
    spans.push((0, end + 2))
  }

  while unescaped(line, at, "`[]") is some(start) {
    at = start + 1
    var end: Int? = none
    if line[start] == '`' {
      at = line.skip(start, "`")
      size = at - start
      end = List.filled_by(line.size + 1, stop => stop).first_where(stop => {
        stop - size > at and line[stop - size - 1] != '`' and line.skip(stop - size, "`") == stop
      })
    } else if line[start] == '[' {
      open_count += 1
    } else if open_count > 0 {
      open_count -= 1
      end = List
        .filled_by(line.size + 1, stop => stop)
        .first_where(stop => stop > at and is_target(line[at..stop]))
      if end is not none { open_count = 0 }  // A link can't hold another.
    }

    if end is some(stop) {
      spans.push((start, stop))
      at = stop
    }
  }

  spans
}

// The position of the next of these marks that has no backslash.
fn unescaped(text: [u8], from: Int, marks: [u8]) -> Int? {
  var is_escaped = false
  for at in from..text.size {
    if not is_escaped and marks.has(text[at]) { return at }
    is_escaped = text[at] == '\\' and not is_escaped
  }

  none
}

fn is_target(text: [u8]) -> Bool {
  if not text.starts_with("(") or text.size < 2 { return false }
  if text.last() != ')' or unescaped(text[..text.size - 1] + "!", 0, "!") is none { return false }

  (address, rest) = text[1..text.size - 1].trim().cut(' ')
  var at = 0, depth = 0
  while depth >= 0 and unescaped(address, at, "()") is some(found) {
    depth += if address[found] == '(' { 1 } else { -1 }
    at = found + 1
  }

  title = (rest else return depth == 0).trim()
  depth == 0 and ["\"\"", "''", "()"].any(pair => {
    title[0] == pair[0] and title.last() == pair[1] and unescaped(title, 1, pair) == title.size - 1
  })
}

const pieces: List<Text> = [
  "`", "``", "\\", " ", "a", "[", "]", "](", "(", ")", "\"", "'", "[a](b \"", "](b '", "\")",
  "](b (",
]

const steps: List<Text> = [
  "click **OK**.",
  "click **a\\`b**.",
  "click **Size (MB)**.",
  "click **a))**.",
  "click **a\")**.",
  "type `a`.",
  "type `` a`b ``.",
  "type `]:a`.",
  "type `')`.",
]

fn runs_on(text: Str, step: Str) -> Bool {
  spans_in("{text}, {step}").any(((start, end)) => start < text.size < end)
}

fn random_text(edit rng: random.Rng) -> Text {
  List.filled_by(rng.between(1, 8), _ => pieces[rng.below(pieces.size)]).join("")
}

test "nothing that begins in the text ends in the step after it" (seed: u64) {
  var rng = random.new(seed)
  for _ in 0..100 {
    text = random_text(edit rng)
    expect steps.filter(step => runs_on(escape_before(text, step), step)) == []
  }
}

test "without backslashes, the drawn texts would run into every step that has a spare closing mark" {
  var rng = random.new(1)
  texts = List.filled_by(1000, _ => random_text(edit rng))
  expect steps.filter(step => not texts.any(text => runs_on(text, step)))
    == ["click **OK**.", "click **Size (MB)**."]
}
