// The words of a step, in Markdown.
import ./code_span { is_code_for, run_before }
import ./emphasis { appears_as, has_bold }
import ./loose_marks
import ./reader
import ./screens { Action, Entry }

pub fn step(action: Action) -> Text {
  require not (action.location else "").has('\n')

  // Rule 9. A step says where its control is if the map does, and is otherwise just the
  // instruction.
  claim if action.location is some(location) {
    result
      == loose_marks.escape_before(location, instruction(action))
        + ", "
        + in_mid_sentence(instruction(action))
  } else {
    result == instruction(action)
  }

  claim not result.has('\n') and not reader.opens_branch(result)

  words = instruction(action)
  location = action.location else return words
  "{loose_marks.escape_before(location, words)}, {words[..1].lower_ascii()}{words[1..]}"
}

spec fn in_mid_sentence(words: [u8]) -> [u8] {
  if words.first() is some(first) and first is 'A'..='Z' {
    [first - 'A' + 'a'] + words[1..]
  } else {
    words
  }
}

// What to do to a control, without where to find it.
pub fn instruction(action: Action) -> Text {
  // It names its control, and any option, just as the map does, and nothing else.
  claim if action.gesture is :choose(option) {
    has_bold(result, [action.label, option])
  } else if action.gesture is :type_in(entry) {
    says_to_type(result, action.label, entry)
  } else {
    has_bold(result, [action.label])
  }

  claim not result.has('\n') and not reader.opens_branch(result)

  label = bold(action.label)
  match action.gesture {
    :click => sentence("Click ", label, ".")
    :open_menu => sentence("Open the ", label, " menu.")
    :select_tab => sentence("Select the ", label, " tab.")
    :turn_on => sentence("Turn on ", label, ".")
    :turn_off => sentence("Turn off ", label, ".")
    :tick => sentence("Select the ", label, " checkbox.")
    :untick => sentence("Clear the ", label, " checkbox.")
    :type_in(entry) => "{up_to_entry(action.label)}{entry_text(entry)}."
    :delete_text => sentence("Delete any text in the ", label, " box.")
    :choose(option) => {
      list = sentence("In the ", label, " list, ")
      choice = sentence("choose ", bold(option), ".")
      proof emphasis.joined(list, choice)
      list + choice
    }
  }
}

// Whether the step names this box, and then has nothing but the entry and a full stop.
spec fn says_to_type(words: Str, label: Str, entry: Entry) -> Bool {
  lead = up_to_entry(label)
  has_bold(lead, [label])
    and words.starts_with(lead)
    and words.size > lead.size
    and words.ends_with(".")
    and shows_entry(words.bytes[lead.size..words.size - 1], entry)
}

spec fn shows_entry(markdown: [u8], entry: Entry) -> Bool {
  match entry {
    :exact(text) => is_code_for(markdown, text)
    :described(words) => appears_as(markdown, words)
  }
}

fn up_to_entry(label: Str) -> Text {
  claim has_bold(result, [label]) and not result.has('\n')

  sentence("In the ", bold(label), " box, type ")
}

fn entry_text(entry: Entry) -> Text {
  claim shows_entry(result, entry) and not result.has('\n')

  match entry {
    :exact(text) => code(text)
    :described(words) => escape(words)
  }
}

// Puts plain words around some Markdown.
pub fn sentence(before: Str, markdown: Str, after: Str) -> Text {
  proved require not before.has('*') and not after.has('*')
  proved require has_bold(markdown, emphasis.bold_phrases(markdown))
  claim result == before + markdown + after and has_bold(result, emphasis.bold_phrases(markdown))

  proof emphasis.framed(before, markdown, after)
  "{before}{markdown}{after}"
}

// Such as "**A**, **B** and **C**".
pub fn list_of(names: [Text]) -> Text {
  require not names.is_empty()
  claim has_bold(result, names) and not result.has('\n')

  var list = ""
  for at, name in names {
    separator = if at == 0 { "" } else if at < names.size - 1 { ", " } else { " and " }
    item = sentence(separator, bold(name), "")
    proof emphasis.joined(list, item)
    list.add(item)
  }

  list
}

pub fn bold(text: Str) -> Text {
  claim has_bold(result, [text]) and not result.has('\n')

  "**{escape(text)}**"
}

// Makes text appear as it's written, in the middle of a line of Markdown.
pub fn escape(text: Str) -> Text {
  require not text.has('\n')
  claim appears_as(result, text) and not result.has('\n')

  var escaped = List<u8>()
  for at, byte in text.bytes {
    invariant appears_as(escaped, text.bytes[..at]) and not escaped.has('\n')

    if byte is '\\' | '`' | '*' | '_' | '[' | ']' | '<' | '>' | '&' | '~' | '#' | '|' | '$' {
      escaped.push('\\')
    }

    escaped.push(byte)
  }

  escaped.into_text() else panic("a backslash only goes before an ASCII character")
}

// Makes text appear as code, character for character. Markdown has no escapes there.
fn code(text: Str) -> Text {
  require not text.is_empty() and not text.starts_with(" ") and not text.has('\n')
  claim is_code_for(result, text) and not result.has('\n')

  inside = if text.has('`') { " {text} " } else { "{text}" }
  fence = "`".repeat(longest_run(inside) + 1)
  "{fence}{inside}{fence}"
}

// Of backticks.
fn longest_run(text: [u8]) -> Size {
  claim every end in 0..=text.size { run_before(text, end) <= result }

  var longest: Size = 0, run: Size = 0
  for at, byte in text {
    invariant run == run_before(text, at)
      and every end in 0..=at { run_before(text, end) <= longest }

    run = if byte == '`' { run + 1 } else { 0 }
    longest = max(longest, run)
  }

  longest
}

expect code(`C:\*.tmp`) == "`C:\\*.tmp`"
expect code("a`b") == "`` a`b ``"
expect bold("Café") == "**Café**"
expect bold(`<b>*.tmp & C:\`) == `**\<b\>\*.tmp \& C:\\**`
