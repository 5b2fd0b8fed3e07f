// Reads a .map file, which describes the screens of one version. README.md gives the format.
import ./screens { Action, Fact, Gesture, Screen, TextBox, Version, empty, filled }
import ./source { Line, Mistake }
import ./wording

// A `list` line, whose options are on the lines that follow it.
data Choice {
  line: Int,
  label: Text,
  setting: Text,
  location: Text? = none,
  conditions: List<Fact>,
  has_options: Bool,
}

// What a control's line made: the screen's last few actions, its last box, or the open list.
type Control = actions(count: Size) | box | list

type Parser {
  screens: Map<Text, Screen> = Map(),
  assumed: Map<Text, Text> = Map(),
  screen_name: Text? = none,    // The screen that controls are being added to.
  wordings: Set<Text> = Set(),  // The instructions that this screen's controls give so far.
  choice: Choice? = none,
  just_read: Control? = none,  // The control on the line before, if there was one.
  // What lines refer to, with their numbers. A later line may be the one that defines it.
  opened: List<(Int, Text)> = [],
  tested: List<(Int, Fact)> = [],
  switched: List<(Int, Text)> = [],
  dialogs: List<(Int, Text)> = [],
  unfit_for_box: List<(Int, Text)> = [],  // Settings that are used as no box's setting may be.
}

pub fn parse(text: Str) -> Version {
  var lines = source.lines(text)
  if lines.is_empty() { fail Mistake { line: 1, message: "the map is empty" } }

  var header = lines.remove(0), parser = Parser {}
  header.keyword("version")
  name = header.quoted("the version's name")
  header.end()

  for edit line in lines {
    parser.read_line(edit line)
    line.end()
  }

  parser.end_list()
  parser.check_boxes()
  parser.check_references()
  parser.check_dialogs()
  start = parser.screens.keys().first() else fail header.mistake("this version has no screens")
  Version { name, start, screens: parser.screens, assumed: parser.assumed }
}

fn Parser.read_line(edit self, edit line: Line) {
  previous = @just_read.take()
  if line.accept("where") { return @read_location(edit line, previous) }
  if line.accept("option") { return @read_option(edit line) }

  @end_list()
  if line.accept("screen") {
    @read_screen(edit line)
  } else if line.accept("assume") {
    @read_assumption(edit line)
  } else if line.accept("button") {
    @read_button(edit line, :click)
  } else if line.accept("menu") {
    @read_button(edit line, :open_menu)
  } else if line.accept("tab") {
    @read_button(edit line, :select_tab)
  } else if line.accept("switch") {
    @read_switch(edit line, :turn_on, :turn_off)
  } else if line.accept("checkbox") {
    @read_switch(edit line, :tick, :untick)
  } else if line.accept("list") {
    @read_list(edit line)
  } else if line.accept("box") {
    @read_box(edit line)
  } else {
    fail line.expected(
      "screen, assume, button, menu, tab, switch, checkbox, list, option, box or where"
    )
  }
}

// screen "NAME" [for admins] [in "DIALOG"]
fn Parser.read_screen(edit self, edit line: Line) {
  name = line.quoted("the screen's name")
  if @screens.has(name) { fail line.mistake("there's already a screen \"{name}\"") }

  var screen = Screen { is_for_admins: line.accept("for") }
  if screen.is_for_admins { line.keyword("admins") }
  if line.accept("in") {
    dialog = line.quoted("a dialog's name")
    @dialogs.push((line.number, dialog))
    screen.dialog = dialog
  }

  @screens[name] = screen
  @screen_name = name
  @wordings = Set()
}

// assume SETTING is VALUE
fn Parser.read_assumption(edit self, edit line: Line) {
  fact = @read_state(edit line)
  if @assumed.has(fact.setting) { fail line.mistake("`{fact.setting}` is already assumed") }
  @assumed[fact.setting] = fact.value
}

// button "LABEL" [sets SETTING to VALUE] [saves | discards] [opens "SCREEN"] [when …]
fn Parser.read_button(edit self, edit line: Line, gesture: Gesture) {
  var action = Action { label: line.quoted("the control's label"), gesture }
  if line.accept("sets") {
    change = read_fact(edit line, "to")
    @unfit_for_box.push((line.number, change.setting))
    action.sets = change
  }

  action.saves = line.accept("saves")
  if action.sets is none and not action.saves {
    action.discards = line.accept("discards") or (gesture is :click and action.label == "Cancel")
  } else if line.is_at("discards") {
    fail line.mistake("a control that `discards` can't have `sets` or `saves`")
  }

  if line.accept("opens") {
    target = line.quoted("a screen's name")
    @opened.push((line.number, target))
    action.opens = target
  }

  action.conditions = @read_conditions(edit line)
  @add(line, action)
  @just_read = :actions(1)
}

// switch "LABEL" sets SETTING [to VALUE otherwise VALUE] [when …]
fn Parser.read_switch(edit self, edit line: Line, on_gesture: Gesture, off_gesture: Gesture) {
  label = line.quoted("the control's label")
  line.keyword("sets")
  setting = line.name("a setting")
  var on = Fact { setting, value: "on" }, off = Fact { setting, value: "off" }
  if line.accept("to") {
    on.value = line.name("a value")
    line.keyword("otherwise")
    off.value = line.name("a value")
    if on == off { fail line.mistake("the two positions need different values") }
  }

  @switched.push((line.number, setting))
  @unfit_for_box.push((line.number, setting))
  conditions = @read_conditions(edit line)
  @add(line, Action { label, gesture: on_gesture, conditions, sets: on })
  @add(line, Action { label, gesture: off_gesture, conditions, sets: off })
  @just_read = :actions(2)
}

// list "LABEL" sets SETTING [when …]
fn Parser.read_list(edit self, edit line: Line) {
  label = line.quoted("the control's label")
  line.keyword("sets")
  setting = line.name("a setting")
  @unfit_for_box.push((line.number, setting))
  conditions = @read_conditions(edit line)
  @choice = Choice { line: line.number, label, setting, conditions, has_options: false }
  @just_read = :list
}

// option "LABEL" means VALUE [when …]
fn Parser.read_option(edit self, edit line: Line) {
  var choice = @choice.take() else fail line.mistake("an option has to follow a `list` line")
  gesture = Gesture.choose(line.quoted("the option's label"))
  line.keyword("means")
  sets = Fact { setting: choice.setting, value: line.name("a value") }
  conditions = choice.conditions + @read_conditions(edit line)
  @add(line, Action { label: choice.label, gesture, location: choice.location, conditions, sets })
  choice.has_options = true
  @choice = choice
}

fn Parser.end_list(edit self) {
  if @choice.take() is some(choice) and not choice.has_options {
    fail Mistake { line: choice.line, message: "this list has no options" }
  }
}

// box "LABEL" sets SETTING [asks "WORDS"] [when …]
fn Parser.read_box(edit self, edit line: Line) {
  label = line.quoted("the control's label")
  line.keyword("sets")
  var box = TextBox { label, setting: line.name("a setting") }
  if line.accept("asks") { box.asks = line.quoted("words for what to type") }
  box.conditions = @read_conditions(edit line)
  @screen_for(line, box.emptying()).boxes.push(box)
  @just_read = :box
}

// where "MARKDOWN"
fn Parser.read_location(edit self, edit line: Line, previous: Control?) {
  control = previous else fail line.mistake("`where` has to come directly after a control's line")
  location = line.markdown("the control's place", "a `where` line")
  match control {
    :actions(count) => {
      edit actions = @screen(line).actions
      for at in actions.size - count..actions.size { actions[at].location = location }
    }
    :box => {
      edit box = @screen(line).boxes.last() else panic("read_box added the box")
      box.location = location
    }
    :list => {
      edit choice = @choice else panic("read_list opened the list")
      choice.location = location
    }
  }
}

// [when SETTING is VALUE [and SETTING is VALUE]…]
fn Parser.read_conditions(edit self, edit line: Line) -> List<Fact> {
  var conditions = List<Fact>()
  while line.accept(if conditions.is_empty() { "when" } else { "and" }) {
    condition = @read_state(edit line)
    @tested.push((line.number, condition))
    conditions.push(condition)
  }

  conditions
}

// SETTING is VALUE
fn Parser.read_state(edit self, edit line: Line) -> Fact {
  fact = read_fact(edit line, "is")
  if fact.value != filled and fact.value != empty {
    @unfit_for_box.push((line.number, fact.setting))
  }

  fact
}

fn read_fact(edit line: Line, joiner: Str) -> Fact {
  setting = line.name("a setting")
  line.keyword(joiner)
  Fact { setting, value: line.name("a value") }
}

fn Parser.add(edit self, line: Line, action: Action) {
  edit screen = @screen_for(line, action)
  if action.saves { screen.can_save = true }
  screen.actions.push(action)
}

// The screen that a new control goes on, once its instruction is known to be its own.
fn Parser.screen_for(edit self, line: Line, action: Action) -> edit Screen fails Mistake {
  if not @wordings.add(visible_instruction(action)) {
    fail line.mistake("a reader couldn't tell this from the other \"{action.label}\" on the screen")
  }

  @screen(line)
}

fn visible_instruction(action: Action) -> Text {
  var shown = Action { label: source.without_ignorables(action.label), gesture: action.gesture }
  if action.gesture is :choose(option) {
    shown.gesture = :choose(source.without_ignorables(option))
  }

  wording.instruction(shown)
}

fn Parser.screen(edit self, line: Line) -> edit Screen fails Mistake {
  name = @screen_name else fail line.mistake("a control has to follow a `screen` line")
  @screens.get(name) else panic("read_screen added the screen")
}

fn Parser.check_boxes(self) {
  var settings = Set<Text>()
  for _, screen in @screens { settings.extend(screen.boxes.map(box => box.setting)) }
  for (line, setting) in @unfit_for_box {
    if settings.has(setting) {
      fail Mistake {
        line,
        message: "`{setting}` has a box, so only a box can set it, and it's `filled` or `empty`",
      }
    }
  }
}

fn Parser.check_references(self) {
  for (line, name) in @opened {
    if not @screens.has(name) {
      fail Mistake { line, message: "there's no screen \"{name}\"" }
    }
  }

  var possible = Set.of(@assumed.map((setting, value) => Fact { setting, value }))
  for _, screen in @screens {
    possible.extend(screen.actions.filter_map(action => action.sets))
    for box in screen.boxes {
      possible.extend([filled, empty].map(value => Fact { setting: box.setting, value }))
    }
  }

  for (line, fact) in @tested {
    if not possible.has(fact) {
      fail Mistake { line, message: "nothing in this map sets `{fact.setting}` to `{fact.value}`" }
    }
  }

  // With a third value, a reader could find the switch already off, and leave the setting wrong.
  var value_counts = Map<Text, Int>()
  for fact in possible { value_counts.increment(fact.setting) }
  for (line, setting) in @switched {
    if value_counts.get(setting) != 2 {
      fail Mistake {
        line,
        message: "this has two positions, but `{setting}` has more values in this map",
      }
    }
  }
}

fn Parser.check_dialogs(self) {
  var saved = Set<Text>()
  for _, screen in @screens {
    if screen.can_save and screen.dialog is some(dialog) { saved.add(dialog) }
  }

  for (line, dialog) in @dialogs {
    if not saved.has(dialog) {
      fail Mistake { line, message: "no control in the dialog \"{dialog}\" `saves`" }
    }
  }
}
