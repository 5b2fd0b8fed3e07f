// Where a reader is partway through the list, for the invariants of the code that lays it out.
part of layout

spec fn are_one_line_each(steps: [Text]) -> Bool {
  every step in steps { not step.has('\n') }
}

spec fn is_ready_for(now: Progress, number: Int) -> Bool {
  now.can_go_on() and now.number + 1 == number
}

// The reader has taken these steps, and finished the item with this number.
spec fn has_reached(lines: [Text], name: Str, number: Int, steps: [List<u8>]) -> Bool {
  progress(lines, name) is some(now) and is_ready_for(now, number + 1) and now.steps == steps
}

spec fn is_in_branch(
  lines: [Text],
  name: Str,
  number: Int,
  indent: Str,
  has_found_mine: Bool,
  steps: [List<u8>],
) -> Bool {
  now = progress(lines, name) else return false
  branch = now.branch else return false
  now.number == number
    and now.steps == steps
    and branch.indent == indent.size
    and branch.has_found_mine == has_found_mine
}

// The reader is in a branch, and wouldn't find a second passage for their version.
spec fn can_take_heading(now: Progress, indent: Str, is_mine: Bool) -> Bool {
  now.branch is some(branch)
    and branch.indent == indent.size
    and not (branch.has_found_mine and is_mine)
}

// The new lines give the steps to those who are named, and to nobody else.
spec fn adds_passage(
  earlier: [Text],
  lines: [Text],
  indent: Str,
  names: [Text],
  steps: [Text],
) -> Bool {
  every name: Text {
    if progress(earlier, name) is some(before)
        and can_take_heading(before, indent, names.has(name)) {
      if names.has(name) {
        is_in_branch(lines, name, before.number, indent, true, before.steps + steps)
      } else {
        is_in_branch(lines, name, before.number, indent, before.can_go_on(), before.steps)
      }
    }
  }
}

// The passage has had `count` steps, and may have more.
spec fn leaves_passage_open(
  earlier: [Text],
  lines: [Text],
  indent: Str,
  names: [Text],
  count: Int,
) -> Bool {
  every name: Text {
    if progress(earlier, name) is some(before)
        and can_take_heading(before, indent, names.has(name)) {
      progress(lines, name)?.branch?.passage
        == reader.Passage { is_mine: names.has(name), number: count }
    }
  }
}
