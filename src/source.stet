// Splits the text of a map or a task list into lines of words and quoted labels.
import scan
import unicode

// Something wrong in a file that staff wrote.
pub data Mistake { line: Int, message: Text }

// A quoted text has been tidied, and `is_as_written` says that this changed nothing.
type Token = word(Text) | quoted(text: Text, is_as_written: Bool)

// One line of a file, which a parser consumes from left to right.
pub type Line { pub readonly number: Int, tokens: List<Token>, position: Size = 0 }

// Returns the lines that hold more than blanks and a comment.
pub fn lines(text: Str) -> List<Line> {
  var found = List<Line>()
  for index, line in text.lines() {
    tokens = tokenize(line, index + 1)
    if not tokens.is_empty() { found.push(Line { number: index + 1, tokens }) }
  }

  found
}

fn tokenize(text: Str, line: Int) -> List<Token> {
  if text.char_list().any(c => c != '\t' and c.is_unsafe_to_print()) {
    fail Mistake { line, message: "this line has a control character in it" }
  }

  var scanner = scan.new(text), tokens = List<Token>()
  loop {
    _ = scanner.eat_chars_while(c => c.is_space())
    if scanner.is_at_end() or scanner.eat("#") { return tokens }

    if scanner.eat("\"") {
      tokens.push(read_quoted(edit scanner, line))
    } else {
      tokens.push(:word(scanner.eat_chars_while(c => not c.is_space() and c != '"' and c != '#')))
      if scanner.eat("#") {
        fail Mistake {
          line,
          message: "a name can't hold `#`, and a comment needs a blank before it",
        }
      }
    }
  }
}

// Reads what follows an opening quote. Two quotes in a row stand for one.
fn read_quoted(edit scanner: scan.Scanner, line: Int) -> Token {
  var text = ""
  loop {
    text.add(scanner.eat_until('"'))
    if not scanner.eat("\"") { fail Mistake { line, message: "a closing quote is missing" } }
    if not scanner.eat("\"") { break }
    text.push('"')
  }

  tidy = as_seen(text)
  if tidy.is_empty() {
    fail Mistake { line, message: "there's nothing between the quotes" }
  }

  is_as_written = tidy == text
  :quoted(tidy, is_as_written)
}

// A soft hyphen, and the spaces that have no width. These only say where a line may break.
const break_hints: List<Text> = ["\u{ad}", "\u{200b}", "\u{2060}", "\u{feff}"]

// Drops the differences that a reader of the article couldn't see, such as in blanks and in how an
// accent is encoded.
fn as_seen(take text: Text) -> Text {
  for hint in break_hints { text = text.replace(hint, "") }
  unicode.nfc(unicode.words(text).join(" "))
}

// What's left of a quoted text without the characters that may not show at all.
pub fn without_ignorables(text: Str) -> Text {
  if text.is_ascii() { return text }

  var shown = ""
  for c in text.chars {
    if not unicode.is_default_ignorable(c) { shown.push_char(c) }
  }

  as_seen(shown)
}

// Persian and emoji need the two joiners and the emoji selector, but never after ASCII.
fn hides_a_character(text: Str) -> Bool {
  var may_join = false
  for c in text.chars {
    is_needed = may_join and c is '\u{200c}' | '\u{200d}' | '\u{fe0f}'
    if unicode.is_default_ignorable(c) and not is_needed { return true }
    may_join = c > '\u{7f}'
  }

  false
}

pub fn Line.mistake(self, message: Str) -> Mistake { Mistake { line: @number, message } }

// The mistake of finding the next token where something else should be.
pub fn Line.expected(self, wanted: Str) -> Mistake {
  @mistake(match @tokens.get(@position) {
    some(:word(word)) => "expected {wanted}, but found `{word}`"
    some(:quoted(text, _)) => "expected {wanted}, but found \"{text}\""
    none => "expected {wanted}, but the line ends"
  })
}

pub fn Line.is_at(self, keyword: Str) -> Bool {
  @tokens.get(@position) is some(:word(word)) and word == keyword
}

// Consumes the keyword and returns true, if it comes next.
pub fn Line.accept(edit self, keyword: Str) -> Bool {
  is_next = @is_at(keyword)
  if is_next { @position += 1 }
  is_next
}

pub fn Line.keyword(edit self, keyword: Str) {
  if not @accept(keyword) { fail @expected("`{keyword}`") }
}

// Reads the name of a setting, a value or a task. A name is safe to use in a file's name, and has
// no capitals, so two names can't differ only in case.
pub fn Line.name(edit self, what: Str) -> Text {
  some(:word(word)) = @tokens.get(@position) else fail @expected(what)
  if not word.bytes.all(byte => byte is 'a'..='z' | '0'..='9' | '-' | '_') {
    fail @expected("{what}, made of a-z, 0-9, - and _")
  }

  @position += 1
  word
}

pub fn Line.quoted(edit self, what: Str) -> Text {
  some(:quoted(text, _)) = @tokens.get(@position) else fail @expected("{what} in double quotes")
  @position += 1
  text
}

// Reads a quoted text that's copied into articles. HTML or a code fence could run on past its end,
// and swallow the steps.
pub fn Line.markdown(edit self, what: Str, holder: Str) -> Text {
  text = @quoted(what)
  if text.has('<') or text.contains("```") or text.contains("~~~") {
    fail @mistake("{holder} can't hold `<` (write `&lt;`), or three backticks or tildes in a row")
  }

  text
}

// Consumes a quoted text that has to be kept character for character, if one comes next.
pub fn Line.accept_exact(edit self) -> Text? {
  some(:quoted(text, is_as_written)) = @tokens.get(@position) else return none
  if not is_as_written or hides_a_character(text) {
    fail @mistake(
      "exact text can't hold spare or unusual blanks, hidden characters or loose accents; retype it"
    )
  }

  @position += 1
  text
}

pub fn Line.end(self) {
  if @position < @tokens.size { fail @expected("the end of the line") }
}
