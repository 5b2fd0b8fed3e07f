// Finds the mistakes in a map that can't be seen until all of it has been read.
import ./screens { Fact, Version, empty, filled }
import ./source { Mistake }

// What a line does with a name. Whether that's right may depend on a later line.
pub type Use =
  | opens(screen: Text)
  | joins(dialog: Text)
  | assumes(Fact)
  | tests(Fact)
  | sets(setting: Text)      // By a button, a menu, a tab or a list.
  | switches(setting: Text)  // By a switch or a checkbox.

pub data Mention { line: Int, use: Use }

// The order of these checks decides which mistake is reported. Each takes the lines in order.
pub fn check(version: Version, mentions: [Mention]) {
  check_boxes(version, mentions)
  check_opened_screens(version, mentions)
  possible = possible_facts(version)
  check_conditions(possible, mentions)
  check_switches(possible, mentions)
  check_dialogs(version, mentions)
}

fn check_boxes(version: Version, mentions: [Mention]) {
  var settings = Set<Text>()
  for _, screen in version.screens { settings.extend(screen.boxes.map(box => box.setting)) }
  for mention in mentions {
    if mention.use.unfit_for_box() is some(setting) and settings.has(setting) {
      fail mention.mistake(
        "`{setting}` has a box, so only a box can set it, and it's `filled` or `empty`"
      )
    }
  }
}

// The setting, if it's used as no box's setting may be.
fn Use.unfit_for_box(self) -> Str? {
  match self {
    :sets(setting) | :switches(setting) => setting
    :assumes(fact) | :tests(fact) => if fact.value == filled or fact.value == empty {
      none
    } else {
      fact.setting
    }
    :opens(_) | :joins(_) => none
  }
}

fn check_opened_screens(version: Version, mentions: [Mention]) {
  for mention in mentions {
    if mention.use is :opens(name) and not version.screens.has(name) {
      fail mention.mistake("there's no screen \"{name}\"")
    }
  }
}

// Everything that the map assumes, or that one of its controls can set.
fn possible_facts(version: Version) -> Set<Fact> {
  var possible = Set.of(version.assumed.map((setting, value) => Fact { setting, value }))
  for _, screen in version.screens {
    possible.extend(screen.actions.filter_map(action => action.sets))
    for box in screen.boxes {
      possible.extend([filled, empty].map(value => Fact { setting: box.setting, value }))
    }
  }

  possible
}

fn check_conditions(possible: Set<Fact>, mentions: [Mention]) {
  for mention in mentions {
    if mention.use is :tests(fact) and not possible.has(fact) {
      fail mention.mistake("nothing in this map sets `{fact.setting}` to `{fact.value}`")
    }
  }
}

// With a third value, a reader could find the switch already off, and leave the setting wrong.
fn check_switches(possible: Set<Fact>, mentions: [Mention]) {
  var value_counts = Map<Text, Int>()
  for fact in possible { value_counts.increment(fact.setting) }
  for mention in mentions {
    if mention.use is :switches(setting) and value_counts.get(setting) != 2 {
      fail mention.mistake("this has two positions, but `{setting}` has more values in this map")
    }
  }
}

fn check_dialogs(version: Version, mentions: [Mention]) {
  var saved = Set<Text>()
  for _, screen in version.screens {
    if screen.can_save and screen.dialog is some(dialog) { saved.add(dialog) }
  }

  for mention in mentions {
    if mention.use is :joins(dialog) and not saved.has(dialog) {
      fail mention.mistake("no control in the dialog \"{dialog}\" `saves`")
    }
  }
}

fn Mention.mistake(self, message: Str) -> Mistake { Mistake { line: @line, message } }
