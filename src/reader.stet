// How someone who knows only their version's name reads an article's Markdown. Only claims use
// this, and it shares nothing with the code that writes articles.
part proofs/reader

import ./emphasis { bold_phrases }

// What an article may tell a reader about their version.
pub type Coverage = has_steps | already_so | no_steps

// An item's `width` is that of its number, with the dot and the space. A heading opens one passage
// of a branch.
pub spec type Line =
  | statement(coverage: Coverage, versions: List<List<u8>>)
  | item(indent: Int, number: Int, width: Int, words: List<u8>)
  | heading(indent: Int, versions: List<List<u8>>, says_to_skip: Bool)
  | prose

pub spec fn kind_of(line: [u8]) -> Line {
  opaque
  indent = line.find_where(byte => byte != ' ') else return :prose
  text = line[indent..]
  if text[0].is_digit() {
    (digits, some(rest)) = text.cut('.') else return :prose
    number = parsed_int(digits) else return :prose
    if rest.starts_with(" ") { :item(indent, number, digits.size + 2, rest[1..]) } else { :prose }
  } else if text.starts_with("- In ") {
    :heading(indent, bold_phrases(text), not text.ends_with(":"))
  } else if line.starts_with("These steps are for ") {
    :statement(:has_steps, bold_phrases(line))
  } else if line.starts_with("There are no steps for ") {
    :statement(:no_steps, bold_phrases(line))
  } else if line.ends_with("nothing to do.") {
    :statement(:already_so, bold_phrases(line))
  } else {
    :prose
  }
}

pub spec fn opens_branch(words: [u8]) -> Bool { words == "Follow the steps for your version." }

// How far a reader has got through the numbered list.
pub spec data Progress {
  steps: List<List<u8>> = [],  // The words of those that they've taken.
  number: Int = 0,             // Of the last item in the outer list.
  branch: Branch? = none,      // If that item is a branch.
}

pub spec data Branch {
  indent: Int,  // Markdown nests a line in the item only if it's indented this far.
  has_found_mine: Bool = false,
  passage: Passage? = none,  // The one that's being listed.
}

pub spec data Passage { is_mine: Bool, number: Int = 0 }

// A reader can't leave a branch without finding their version in it.
pub spec fn Progress.can_go_on(self) -> Bool { @branch?.has_found_mine else true }

// Returns none if the line is misnumbered or misplaced, or gives the reader a second passage.
pub spec fn after_line(before: Progress, line: Line, version: [u8]) -> Progress? {
  match line {
    :statement(_, _) | :prose => if before.number == 0 { before } else { none }
    :item(0, number, width, words) => {
      if number != before.number + 1 or not before.can_go_on() { return none }
      if opens_branch(words) {
        Progress { steps: before.steps, number, branch: Branch { indent: width } }
      } else {
        Progress { steps: before.steps + [words], number }
      }
    }
    :heading(indent, versions, says_to_skip) => {
      branch = try before.branch
      is_mine = versions.has(version)
      if indent != branch.indent or (is_mine and branch.has_found_mine) { return none }
      has_found_mine = is_mine or branch.has_found_mine
      passage: Passage? = if says_to_skip { none } else { Passage { is_mine } }
      Progress { ..before, branch: Branch { indent, has_found_mine, passage } }
    }
    :item(indent, number, _, words) => {
      branch = try before.branch
      passage = try branch.passage
      if indent != branch.indent + "- ".size or number != passage.number + 1 { return none }
      Progress {
        ..before,
        steps: if passage.is_mine { before.steps + [words] } else { before.steps },
        branch: Branch { ..branch, passage: Passage { ..passage, number } },
      }
    }
  }
}

pub spec fn progress(lines: [List<u8>], version: [u8]) -> Progress? {
  last = lines.last() else return Progress {}
  after_line(try progress(lines[..lines.size - 1], version), kind_of(last), version)
}

// Whether someone with this version gets to the end of the lines, having taken just these steps.
pub spec fn takes(lines: [List<u8>], version: [u8], steps: [List<u8>]) -> Bool {
  progress(lines, version) is some(end) and end.can_go_on() and end.steps == steps
}

// What the lines tell someone about their version, each time that they do.
pub spec fn told(lines: [List<u8>], version: [u8]) -> [Coverage] {
  last = lines.last() else return []
  earlier = told(lines[..lines.size - 1], version)
  if kind_of(last) is :statement(coverage, versions) and versions.has(version) {
    earlier + [coverage]
  } else {
    earlier
  }
}

// Every line ends with a line break.
pub spec fn lines_of(text: [u8]) -> [List<u8>] {
  if text.ends_with("\n") { text[..text.size - 1].parts('\n') } else { [] }
}

// The screen that a sentence on where to start sends this version to. Its last bold phrase is the
// screen, and any before that are the versions that it's for.
pub spec fn start_for(sentence: [u8], version: [u8]) -> List<u8>? {
  phrases = bold_phrases(sentence)
  screen = try phrases.last()
  versions = phrases[..phrases.size - 1]
  if versions.is_empty() or versions.has(version) { screen } else { none }
}
