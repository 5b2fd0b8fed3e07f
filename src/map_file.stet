// Reads a .map file, which describes the screens of one version. README.md gives the format.
import ./map_checks { Mention, Use }
import ./screens { Action, Fact, Gesture, Screen, TextBox, Version }
import ./source { Line, Mistake }
import ./wording

// A `list` line, whose options are on the lines that follow it.
data Choice {
  line: Int,
  label: Text,
  setting: Text,
  location: Text? = none,
  conditions: List<Fact>,
  has_options: Bool,
}

// What a control's line made: the screen's last few actions, its last box, or the open list.
type Control = actions(count: Size) | box | list

type Parser {
  screens: Map<Text, Screen> = Map(),
  assumed: Map<Text, Text> = Map(),
  screen_name: Text? = none,    // The screen that controls are being added to.
  wordings: Set<Text> = Set(),  // The instructions that this screen's controls give so far.
  choice: Choice? = none,
  just_read: Control? = none,  // The control on the line before, if there was one.
  mentions: List<Mention> = [],
}

pub fn parse(text: Str) -> Version {
  var lines = source.lines(text)
  if lines.is_empty() { fail Mistake { line: 1, message: "the map is empty" } }

  var header = lines.remove(0), parser = Parser {}
  header.keyword("version")
  name = header.quoted("the version's name")
  header.end()

  for edit line in lines {
    parser.read_line(edit line)
    line.end()
  }

  parser.end_list()
  start = parser.screens.keys().first() else fail header.mistake("this version has no screens")
  version = Version { name, start, screens: take parser.screens, assumed: take parser.assumed }
  map_checks.check(version, parser.mentions)
  version
}

fn Parser.read_line(edit self, edit line: Line) {
  previous = @just_read.take()
  if line.accept("where") { return @read_location(edit line, previous) }
  if line.accept("option") { return @read_option(edit line) }

  @end_list()
  if line.accept("screen") {
    @read_screen(edit line)
  } else if line.accept("assume") {
    @read_assumption(edit line)
  } else if line.accept("button") {
    @read_button(edit line, :click)
  } else if line.accept("menu") {
    @read_button(edit line, :open_menu)
  } else if line.accept("tab") {
    @read_button(edit line, :select_tab)
  } else if line.accept("switch") {
    @read_switch(edit line, :turn_on, :turn_off)
  } else if line.accept("checkbox") {
    @read_switch(edit line, :tick, :untick)
  } else if line.accept("list") {
    @read_list(edit line)
  } else if line.accept("box") {
    @read_box(edit line)
  } else {
    fail line.expected(
      "screen, assume, button, menu, tab, switch, checkbox, list, option, box or where"
    )
  }
}

// screen "NAME" [for admins] [in "DIALOG"]
fn Parser.read_screen(edit self, edit line: Line) {
  name = line.quoted("the screen's name")
  if @screens.has(name) { fail line.mistake("there's already a screen \"{name}\"") }

  var screen = Screen { is_for_admins: line.accept("for") }
  if screen.is_for_admins { line.keyword("admins") }
  if line.accept("in") {
    dialog = line.quoted("a dialog's name")
    @mention(line, :joins(dialog))
    screen.dialog = dialog
  }

  @screens[name] = screen
  @screen_name = name
  @wordings = Set()
}

// assume SETTING is VALUE
fn Parser.read_assumption(edit self, edit line: Line) {
  fact = read_fact(edit line, "is")
  if @assumed.has(fact.setting) { fail line.mistake("`{fact.setting}` is already assumed") }
  @mention(line, :assumes(fact))
  @assumed[fact.setting] = fact.value
}

// button "LABEL" [sets SETTING to VALUE] [saves | discards] [opens "SCREEN"] [when …]
fn Parser.read_button(edit self, edit line: Line, gesture: Gesture) {
  var action = Action { label: line.quoted("the control's label"), gesture }
  if line.accept("sets") {
    change = read_fact(edit line, "to")
    @mention(line, :sets(change.setting))
    action.sets = change
  }

  action.saves = line.accept("saves")
  if action.sets is none and not action.saves {
    action.discards = line.accept("discards") or (gesture is :click and action.label == "Cancel")
  } else if line.is_at("discards") {
    fail line.mistake("a control that `discards` can't have `sets` or `saves`")
  }

  if line.accept("opens") {
    target = line.quoted("a screen's name")
    @mention(line, :opens(target))
    action.opens = target
  }

  action.conditions = @read_conditions(edit line)
  @add(line, action)
  @just_read = :actions(1)
}

// switch "LABEL" sets SETTING [to VALUE otherwise VALUE] [when …]
fn Parser.read_switch(edit self, edit line: Line, on_gesture: Gesture, off_gesture: Gesture) {
  label = line.quoted("the control's label")
  line.keyword("sets")
  setting = line.name("a setting")
  var on = Fact { setting, value: "on" }, off = Fact { setting, value: "off" }
  if line.accept("to") {
    on.value = line.name("a value")
    line.keyword("otherwise")
    off.value = line.name("a value")
    if on == off { fail line.mistake("the two positions need different values") }
  }

  @mention(line, :switches(setting))
  conditions = @read_conditions(edit line)
  @add(line, Action { label, gesture: on_gesture, conditions, sets: on })
  @add(line, Action { label, gesture: off_gesture, conditions, sets: off })
  @just_read = :actions(2)
}

// list "LABEL" sets SETTING [when …]
fn Parser.read_list(edit self, edit line: Line) {
  label = line.quoted("the control's label")
  line.keyword("sets")
  setting = line.name("a setting")
  @mention(line, :sets(setting))
  conditions = @read_conditions(edit line)
  @choice = Choice { line: line.number, label, setting, conditions, has_options: false }
  @just_read = :list
}

// option "LABEL" means VALUE [when …]
fn Parser.read_option(edit self, edit line: Line) {
  var choice = @choice.take() else fail line.mistake("an option has to follow a `list` line")
  gesture = Gesture.choose(line.quoted("the option's label"))
  line.keyword("means")
  sets = Fact { setting: choice.setting, value: line.name("a value") }
  conditions = choice.conditions + @read_conditions(edit line)
  @add(line, Action { label: choice.label, gesture, location: choice.location, conditions, sets })
  choice.has_options = true
  @choice = choice
}

fn Parser.end_list(edit self) {
  if @choice.take() is some(choice) and not choice.has_options {
    fail Mistake { line: choice.line, message: "this list has no options" }
  }
}

// box "LABEL" sets SETTING [asks "WORDS"] [when …]
fn Parser.read_box(edit self, edit line: Line) {
  label = line.quoted("the control's label")
  line.keyword("sets")
  var box = TextBox { label, setting: line.name("a setting") }
  if line.accept("asks") { box.asks = line.quoted("words for what to type") }
  box.conditions = @read_conditions(edit line)
  @screen_for(line, box.emptying()).boxes.push(box)
  @just_read = :box
}

// where "MARKDOWN"
fn Parser.read_location(edit self, edit line: Line, previous: Control?) {
  control = previous else fail line.mistake("`where` has to come directly after a control's line")
  location = line.markdown("the control's place", "a `where` line")
  match control {
    :actions(count) => {
      edit actions = @screen(line).actions
      for at in actions.size - count..actions.size { actions[at].location = location }
    }
    :box => {
      edit box = @screen(line).boxes.last() else panic("read_box added the box")
      box.location = location
    }
    :list => {
      edit choice = @choice else panic("read_list opened the list")
      choice.location = location
    }
  }
}

// [when SETTING is VALUE [and SETTING is VALUE]…]
fn Parser.read_conditions(edit self, edit line: Line) -> List<Fact> {
  var conditions = List<Fact>()
  while line.accept(if conditions.is_empty() { "when" } else { "and" }) {
    condition = read_fact(edit line, "is")
    @mention(line, :tests(condition))
    conditions.push(condition)
  }

  conditions
}

fn read_fact(edit line: Line, joiner: Str) -> Fact {
  setting = line.name("a setting")
  line.keyword(joiner)
  Fact { setting, value: line.name("a value") }
}

fn Parser.mention(edit self, line: Line, take use: Use) {
  @mentions.push(Mention { line: line.number, use })
}

fn Parser.add(edit self, line: Line, action: Action) {
  edit screen = @screen_for(line, action)
  if action.saves { screen.can_save = true }
  screen.actions.push(action)
}

// The screen that a new control goes on, once its instruction is known to be its own.
fn Parser.screen_for(edit self, line: Line, action: Action) -> edit Screen fails Mistake {
  if not @wordings.add(visible_instruction(action)) {
    fail line.mistake("a reader couldn't tell this from the other \"{action.label}\" on the screen")
  }

  @screen(line)
}

fn visible_instruction(action: Action) -> Text {
  var shown = Action { label: source.without_ignorables(action.label), gesture: action.gesture }
  if action.gesture is :choose(option) {
    shown.gesture = :choose(source.without_ignorables(option))
  }

  wording.instruction(shown)
}

fn Parser.screen(edit self, line: Line) -> edit Screen fails Mistake {
  name = @screen_name else fail line.mistake("a control has to follow a `screen` line")
  @screens.get(name) else panic("read_screen added the screen")
}
