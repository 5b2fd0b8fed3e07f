// Reads a .map file, which describes the screens of one version. README.md gives the format.
import ./map_checks { Mention, Use }
import ./screens { Action, Fact, Gesture, Screen, TextBox, Version }
import ./source { Line, Mistake }
import ./wording

type Parser {
  lines: Deque<Line>,  // Those that haven't been read.
  screens: Map<Text, Screen> = Map(),
  assumed: Map<Text, Text> = Map(),
  mentions: List<Mention> = [],
  screen_name: Text? = none,    // The screen that controls are being added to.
  wordings: Set<Text> = Set(),  // The instructions that this screen's controls give so far.
}

// What a control's own line says. A `where` line and a list's options come after it.
type Control = actions(List<Action>) | list(ListLine) | box(TextBox)

data ListLine { number: Int, label: Text, setting: Text, conditions: List<Fact> }

const misplaced_where = "`where` has to come directly after a control's line"

pub fn parse(text: Str) -> Version {
  var parser = Parser { lines: Deque.of(source.lines(text)) }
  var header = parser.lines.pop_front() else fail Mistake { line: 1, message: "the map is empty" }
  header.keyword("version")
  name = header.quoted("the version's name")
  header.end()

  while not parser.lines.is_empty() { parser.read_entry() }

  start = parser.screens.keys().first() else fail header.mistake("this version has no screens")
  version = Version { name, start, screens: take parser.screens, assumed: take parser.assumed }
  map_checks.check(version, parser.mentions)
  version
}

// Reads a screen's line, an assumption, or a control with all of its lines.
fn Parser.read_entry(edit self) {
  var line = @lines.remove(0)
  if line.accept("screen") { return @read_screen(edit line) }
  if line.accept("assume") { return @read_assumption(edit line) }
  if line.is_at("where") { fail line.mistake(misplaced_where) }
  if line.is_at("option") { fail line.mistake("an option has to follow a `list` line") }

  control = @read_control(edit line)
  line.end()
  location = @read_location()
  match take control {
    :actions(actions) => @add(actions, location)
    :list(list) => @add(@read_options(list), location)
    :box(box) => @screen().boxes.push(TextBox { ..box, location })
  }
}

// Takes the next line if it begins with this keyword, which is consumed.
fn Parser.accept_line(edit self, keyword: Str) -> Line? {
  edit next = try @lines.first()
  if next.accept(keyword) { @lines.pop_front() } else { none }
}

// screen "NAME" [for admins] [in "DIALOG"]
fn Parser.read_screen(edit self, edit line: Line) {
  name = line.quoted("the screen's name")
  if @screens.has(name) { fail line.mistake("there's already a screen \"{name}\"") }

  var screen = Screen { is_for_admins: line.accept("for") }
  if screen.is_for_admins { line.keyword("admins") }
  if line.accept("in") {
    dialog = line.quoted("a dialog's name")
    @mention(line, :joins(dialog))
    screen.dialog = dialog
  }

  line.end()
  @screens[name] = screen
  @screen_name = name
  @wordings = Set()
}

// assume SETTING is VALUE
fn Parser.read_assumption(edit self, edit line: Line) {
  fact = read_fact(edit line, "is")
  if @assumed.has(fact.setting) { fail line.mistake("`{fact.setting}` is already assumed") }
  line.end()
  @mention(line, :assumes(fact))
  @assumed[fact.setting] = fact.value
}

fn Parser.read_control(edit self, edit line: Line) -> Control {
  if line.accept("button") { return @read_button(edit line, :click) }
  if line.accept("menu") { return @read_button(edit line, :open_menu) }
  if line.accept("tab") { return @read_button(edit line, :select_tab) }
  if line.accept("switch") { return @read_switch(edit line, :turn_on, :turn_off) }
  if line.accept("checkbox") { return @read_switch(edit line, :tick, :untick) }
  if line.accept("list") { return @read_list(edit line) }
  if line.accept("box") { return @read_box(edit line) }

  fail line.expected(
    "screen, assume, button, menu, tab, switch, checkbox, list, option, box or where"
  )
}

// button "LABEL" [sets SETTING to VALUE] [saves | discards] [opens "SCREEN"] [when …]
fn Parser.read_button(edit self, edit line: Line, gesture: Gesture) -> Control {
  var action = Action { label: line.quoted("the control's label"), gesture }
  if line.accept("sets") {
    change = read_fact(edit line, "to")
    @mention(line, :sets(change.setting))
    action.sets = change
  }

  action.saves = line.accept("saves")
  if action.sets is none and not action.saves {
    action.discards = line.accept("discards") or (gesture is :click and action.label == "Cancel")
  } else if line.is_at("discards") {
    fail line.mistake("a control that `discards` can't have `sets` or `saves`")
  }

  if line.accept("opens") {
    target = line.quoted("a screen's name")
    @mention(line, :opens(target))
    action.opens = target
  }

  action.conditions = @read_conditions(edit line)
  @admit(line, action)
  :actions([action])
}

// switch "LABEL" sets SETTING [to VALUE otherwise VALUE] [when …]
fn Parser.read_switch(
  edit self,
  edit line: Line,
  on_gesture: Gesture,
  off_gesture: Gesture,
) -> Control {
  label = line.quoted("the control's label")
  line.keyword("sets")
  setting = line.name("a setting")
  var on = Fact { setting, value: "on" }, off = Fact { setting, value: "off" }
  if line.accept("to") {
    on.value = line.name("a value")
    line.keyword("otherwise")
    off.value = line.name("a value")
    if on == off { fail line.mistake("the two positions need different values") }
  }

  @mention(line, :switches(setting))
  conditions = @read_conditions(edit line)
  actions: List<Action> = [
    Action { label, gesture: on_gesture, conditions, sets: on },
    Action { label, gesture: off_gesture, conditions, sets: off },
  ]

  for action in actions { @admit(line, action) }
  :actions(actions)
}

// list "LABEL" sets SETTING [when …]
fn Parser.read_list(edit self, edit line: Line) -> Control {
  label = line.quoted("the control's label")
  line.keyword("sets")
  setting = line.name("a setting")
  @mention(line, :sets(setting))
  :list(ListLine { number: line.number, label, setting, conditions: @read_conditions(edit line) })
}

// One or more lines of: option "LABEL" means VALUE [when …]
fn Parser.read_options(edit self, list: ListLine) -> List<Action> {
  var options = List<Action>()
  loop {
    var line = @accept_line("option") else break
    gesture = Gesture.choose(line.quoted("the option's label"))
    line.keyword("means")
    sets = Fact { setting: list.setting, value: line.name("a value") }
    conditions = list.conditions + @read_conditions(edit line)
    option = Action { label: list.label, gesture, conditions, sets }
    @admit(line, option)
    line.end()
    options.push(option)
  }

  if options.is_empty() {
    fail Mistake { line: list.number, message: "this list has no options" }
  }

  options
}

// box "LABEL" sets SETTING [asks "WORDS"] [when …]
fn Parser.read_box(edit self, edit line: Line) -> Control {
  label = line.quoted("the control's label")
  line.keyword("sets")
  var box = TextBox { label, setting: line.name("a setting") }
  if line.accept("asks") { box.asks = line.quoted("words for what to type") }
  box.conditions = @read_conditions(edit line)

  // What's typed depends on the task, but any box can be emptied. So that step stands for all of a
  // box's steps, and it's the same for two boxes just when their labels are.
  @admit(line, box.emptying())
  :box(box)
}

// At most one line of: where "MARKDOWN"
fn Parser.read_location(edit self) -> Text? {
  var line = try @accept_line("where")
  location = line.markdown("the control's place", "a `where` line")
  line.end()
  if @accept_line("where") is some(second) { fail second.mistake(misplaced_where) }
  location
}

// [when SETTING is VALUE [and SETTING is VALUE]…]
fn Parser.read_conditions(edit self, edit line: Line) -> List<Fact> {
  var conditions = List<Fact>()
  while line.accept(if conditions.is_empty() { "when" } else { "and" }) {
    condition = read_fact(edit line, "is")
    @mention(line, :tests(condition))
    conditions.push(condition)
  }

  conditions
}

fn read_fact(edit line: Line, joiner: Str) -> Fact {
  setting = line.name("a setting")
  line.keyword(joiner)
  Fact { setting, value: line.name("a value") }
}

fn Parser.mention(edit self, line: Line, take use: Use) {
  @mentions.push(Mention { line: line.number, use })
}

// Refuses an action that has no screen, or whose words are another's on its screen.
fn Parser.admit(edit self, line: Line, action: Action) {
  if @screen_name is none { fail line.mistake("a control has to follow a `screen` line") }
  if not @wordings.add(visible_instruction(action)) {
    fail line.mistake("a reader couldn't tell this from the other \"{action.label}\" on the screen")
  }
}

fn visible_instruction(action: Action) -> Text {
  var shown = Action { label: source.without_ignorables(action.label), gesture: action.gesture }
  if action.gesture is :choose(option) {
    shown.gesture = :choose(source.without_ignorables(option))
  }

  wording.instruction(shown)
}

fn Parser.add(edit self, take actions: List<Action>, location: Text?) {
  edit screen = @screen()
  for edit action in actions {
    action.location = location
    if action.saves { screen.can_save = true }
  }

  screen.actions.append(actions)
}

fn Parser.screen(self) -> edit Screen {
  name = @screen_name else panic("admit found a screen")
  @screens.get(name) else panic("read_screen added the screen")
}
