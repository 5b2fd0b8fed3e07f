// Keeps an author's Markdown from taking in the words that follow it on its line.
//
// A stray backtick is harmless in a paragraph of its own. In front of a step, it would pair with
// the one that opens an exact text, which would then be read as Markdown. So could an unfinished
// link.

// Returns the text as it is, unless `rest` could close something that it leaves open. Then each of
// its loose marks gets a backslash, so that it appears as it would by itself.
pub fn escape_before(text: Str, rest: Str) -> Text {
  require not text.has('\n')
  claim without_backslashes(result) == without_backslashes(text) and not result.has('\n')
  claim if not text.has('`') and not text.has('[') and not text.contains("](") { result == text }
  claim if not rest.has('`') and not rest.has(')') and not rest.contains("]:") { result == text }

  could_run_on = (text.has('`') and rest.has('`'))
    or (text.contains("](") and rest.has(')'))
    or (text.has('[') and rest.contains("]:"))
  if not could_run_on { return text }

  loose = find_in(text)
  var escaped = List<u8>()
  for at, byte in text.bytes {
    invariant without_backslashes(escaped) == without_backslashes(text.bytes[..at])

    if loose.has(at) { escaped.push('\\') }
    escaped.push(byte)
  }

  escaped.into_text() else panic("a backslash only goes before an ASCII character")
}

spec fn without_backslashes(text: [u8]) -> [u8] { text.filter(byte => byte != '\\') }

// The positions of the marks that begin code, a link's target or a link's definition, by
// CommonMark's rules, and that the text doesn't end.
fn find_in(text: [u8]) -> Set<Int> {
  var loose = Set<Int>(), open_brackets = List<Int>(), at = 0, target_end = 0
  while at < text.size {
    var next = after_character(text, at)
    match text[at] {
      '[' => open_brackets.push(at)
      ']' => {
        open_brackets.clear()
        if text.get(next) == '(' {
          match end_of_target(text, next) {
            some(end) => target_end = max(target_end, end)
            none => _ = loose.add(next)
          }
        }
      }
      '`' => {
        // In a target, it begins code only if that turns out not to be a link's, so it's escaped.
        next = text.skip(at, "`")
        if at >= target_end and end_of_code(text, next, next - at) is some(end) {
          next = end
        } else {
          for position in at..next { loose.add(position) }
        }
      }
      else => {}
    }

    at = next
  }

  loose.extend(open_brackets)
  loose
}

// A backslash makes one character with the mark after it.
fn after_character(text: [u8], at: Int) -> Int {
  if text[at] == '\\' and text.get(at + 1) != ' ' { at + 2 } else { at + 1 }
}

// Code ends with the next run of just as many backticks as began it.
fn end_of_code(text: [u8], inside: Int, fence_size: Int) -> Int? {
  var at = inside
  loop {
    start = at + try text[at..].find('`')
    at = text.skip(start, "`")
    if at - start == fence_size { return at }
  }
}

// A target is an address and perhaps a title, in parentheses.
fn end_of_target(text: [u8], start: Int) -> Int? {
  var at = text.skip(start + 1, " "), depth = 0
  while try text.get(at) != ' ' {
    if text[at] == '(' { depth += 1 }
    if text[at] == ')' { depth -= 1 }
    if depth < 0 { return at + 1 }
    at = after_character(text, at)
  }

  at = text.skip(at, " ")
  if text.get(at) is some('"' | '\'' | '(') { at = text.skip(try end_of_title(text, at), " ") }
  if depth == 0 and text.get(at) == ')' { at + 1 } else { none }
}

fn end_of_title(text: [u8], start: Int) -> Int? {
  closer = if text[start] == '(' { ')' } else { text[start] }
  var at = start + 1
  while try text.get(at) != closer {
    if text[at] == text[start] { return none }
    at = after_character(text, at)
  }

  at + 1
}
