// How the bold phrases in a line of Markdown are read. Only claims use this.
part proofs/emphasis

// `opening` and `closing` are between the two stars of a pair.
type Mode = plain | opening | bold | after_backslash | closing | broken

spec data Scan { mode: Mode, phrases: List<List<u8>>, unfinished: List<u8> }

// In the middle of a line, these may not appear as themselves unless they follow a backslash.
spec fn is_markup(byte: u8) -> Bool {
  byte is '\\' | '*' | '_' | '`' | '[' | ']' | '<' | '&' | '~' | '$'
}

spec fn scan_byte(before: Scan, byte: u8) -> Scan {
  match (before.mode, byte) {
    (:plain, '*') => Scan { ..before, mode: :opening }
    (:plain, _) => before
    (:opening, '*') => Scan { ..before, mode: :bold }
    (:bold, '\\') => Scan { ..before, mode: :after_backslash }
    (:bold, '*') => Scan { ..before, mode: :closing }
    (:bold, _) if is_markup(byte) => Scan { ..before, mode: :broken }
    (:bold, _) | (:after_backslash, _) => Scan {
      ..before,
      mode: :bold,
      unfinished: before.unfinished + [byte],
    }
    (:closing, '*') => Scan {
      mode: :plain,
      phrases: before.phrases + [before.unfinished],
      unfinished: [],
    }
    else => Scan { ..before, mode: :broken }
  }
}

spec fn scan(text: [u8]) -> Scan {
  claim if result.mode is :plain { result.unfinished == [] }

  last = text.last() else return Scan { mode: :plain, phrases: [], unfinished: [] }
  scan_byte(scan(text[..text.size - 1]), last)
}

// The phrases as they appear to a reader, with no stars or escapes.
pub spec fn bold_phrases(text: [u8]) -> [List<u8>] { scan(text).phrases }

// Whether the text has just these phrases in bold, and leaves none open.
pub spec fn has_bold(text: [u8], phrases: [List<u8>]) -> Bool {
  scan(text).mode is :plain and bold_phrases(text) == phrases
}

// Whether this Markdown appears as `text` when it's inside a bold phrase.
pub spec fn appears_as(markdown: [u8], text: [u8]) -> Bool {
  scan("**" + markdown) == Scan { mode: :bold, phrases: [], unfinished: text }
}
