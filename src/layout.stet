// Lays out merged routes as a numbered list in Markdown, with a nested list for each branch.
part proofs/layout

import ./merge { Part, Passage, reading, steps_in }
import ./reader { Progress, is_spaces, kind_of, opens_branch, progress, takes }
import ./wording { list_of, sentence }

pub spec fn are_distinct(names: [Text]) -> Bool {
  every i, name in names {
    every j in 0..i { names[j] != name }
  }
}

pub spec fn is_one_step(words: Str) -> Bool { not words.has('\n') and not opens_branch(words) }

// No line is really two, or could be taken for a statement about which versions have steps.
pub spec fn is_list(lines: [Text]) -> Bool {
  every line in lines { not line.has('\n') and kind_of(line) is not :statement(_, _) }
}

// Each route is the words of its steps, and belongs to the name in the same position.
pub fn numbered_steps(names: [Text], routes: [List<Text>]) -> List<Text> {
  proved require names.size == routes.size and are_distinct(names)
  proved require every route in routes {
    every step in route { is_one_step(step) }
  }

  // Rule 4. Someone who looks for their version's name takes just the steps of its route.
  claim every version, name in names { takes(result, name, routes[version]) }
  claim is_list(result)

  parts = merge.merge(routes)
  var lines = List<Text>(), number: Size = 0
  for at, part in parts {
    invariant is_list(lines) and every version, name in names {
      has_reached(lines, name, number, reading(parts[..at], version))
    }

    if part.passages is [shared] {
      for done, step in shared.steps {
        invariant is_list(lines) and every version, name in names {
          has_reached(lines, name, number, reading(parts[..at], version) + shared.steps[..done])
        }

        number += 1
        lines.push(item("", number, step))
      }
    } else {
      number += 1
      add_branch(edit lines, names, number, part)
    }
  }

  lines
}

// A branch takes one number, so that the steps after it have the same numbers in every version.
fn add_branch(edit lines: List<Text>, names: [Text], number: Size, part: Part) {
  proved require are_distinct(names) and is_list(lines)
  proved require every version in 0..names.size { merge.names_once(part, version) }
  proved require every passage in part.passages { are_one_line_each(passage.steps) }
  claim is_list(lines) and every version, name in names {
    if progress(old lines, name) is some(before) and is_ready_for(before, number) {
      has_reached(lines, name, number, before.steps + steps_in(part, version))
    }
  }

  lines.push(item("", number, "Follow the steps for your version."))
  indent = " ".repeat("{number}. ".size)  // Markdown nests a list only if it's indented this far.
  for at, passage in part.passages {
    invariant is_list(lines) and every version, name in names {
      if progress(old lines, name) is some(before) and is_ready_for(before, number) {
        if any i in 0..at { part.passages[i].versions.has(version) } {
          is_in_branch(lines, name, number, indent, true, before.steps + steps_in(part, version))
        } else {
          is_in_branch(lines, name, number, indent, false, before.steps)
        }
      }
    }

    add_passage(edit lines, indent, names_in(passage, names), passage.steps)
  }
}

fn names_in(passage: Passage, names: [Text]) -> List<Text> {
  proved require are_distinct(names)
  claim every version, name in names { result.has(name) == passage.versions.has(version) }

  passage.versions.map(version => names[version])
}

fn add_passage(edit lines: List<Text>, indent: Str, names: [Text], steps: [Text]) {
  proved require is_spaces(indent) and is_list(lines) and are_one_line_each(steps)
  claim is_list(lines) and adds_passage(old lines, lines, indent, names, steps)

  lines.push(heading(indent, names, steps.is_empty()))
  for done, step in steps {
    invariant is_list(lines) and adds_passage(old lines, lines, indent, names, steps[..done])
    invariant steps.is_empty() or leaves_passage_open(old lines, lines, indent, names, done)

    lines.push(item("{indent}  ", done + 1, step))
  }
}

fn item(indent: Str, number: Size, words: Str) -> Text {
  proved require is_spaces(indent) and not words.has('\n')
  claim kind_of(result) == :item(indent.size, number, signed_decimal(number).size + 2, words)
  claim not result.has('\n')

  proof reader.item_reads_back(indent, number, words)
  "{indent}{number}. {words}"
}

fn heading(indent: Str, names: [Text], says_to_skip: Bool) -> Text {
  proved require is_spaces(indent)
  claim kind_of(result) == :heading(indent.size, names, says_to_skip) and not result.has('\n')

  indent + sentence("- In ", list_of(names), if says_to_skip { ", skip this step." } else { ":" })
}
