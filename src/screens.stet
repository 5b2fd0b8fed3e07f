// What a map says about one version of an application.

// That a setting has a value, such as `theme` being `dark`.
pub data Fact { setting: Text, value: Text }

// What a reader is told to type.
pub type Entry =
  | exact(text: Text)
  | described(words: Text)  // Such as "your mobile number".

pub type Gesture =
  | click
  | open_menu
  | select_tab
  | turn_on
  | turn_off
  | tick
  | untick
  | choose(option: Text)
  | type_in(Entry)
  | delete_text

// One thing that a reader can do to a control. A button has one action, a switch has two, and a
// list has one for each option.
pub data Action {
  label: Text,
  gesture: Gesture,
  location: Text? = none,       // Where to find the control, in Markdown.
  conditions: List<Fact> = [],  // The control is visible only while all of these hold.
  sets: Fact? = none,
  saves: Bool = false,
  discards: Bool = false,  // It throws away unsaved changes, even if it stays in their dialog.
  opens: Text? = none,     // The name of the screen that it leads to.
}

// The only values of a box's setting.
pub const filled = "filled"
pub const empty = "empty"

// A box has no actions of its own, since what may be done to it depends on the task.
pub data TextBox {
  label: Text,
  setting: Text,
  location: Text? = none,
  asks: Text? = none,  // Words for what to type, if the task doesn't list the setting.
  conditions: List<Fact> = [],
}

pub fn TextBox.typing(self, entry: Entry) -> Action { @action(:type_in(entry), filled) }

pub fn TextBox.emptying(self) -> Action { @action(:delete_text, empty) }

fn TextBox.action(self, gesture: Gesture, value: Str) -> Action {
  Action {
    label: @label,
    gesture,
    location: @location,
    conditions: @conditions,
    sets: Fact { setting: @setting, value },
  }
}

pub fn Action.types(self) -> Bool { @gesture is :type_in(_) }

pub fn Action.is_in_box(self) -> Bool { @gesture is :type_in(_) | :delete_text }

pub data Screen {
  is_for_admins: Bool = false,
  dialog: Text? = none,    // The screens that give the same name here are saved together.
  can_save: Bool = false,  // One of its own actions saves.
  actions: List<Action> = [],
  boxes: List<TextBox> = [],
}

// Whether a change here lasts only once an action has saved it.
pub fn Screen.needs_saving(self) -> Bool { @can_save or @dialog is not none }

pub data Version {
  name: Text,
  start: Text,  // The name of the screen that readers start on.
  screens: Map<Text, Screen>,
  assumed: Map<Text, Text>,  // The settings whose starting value is the same for every reader.
}

pub fn Version.has_box_for(self, setting: Str) -> Bool {
  @screens.any((_, screen) => screen.boxes.any(box => box.setting == setting))
}

// Whether unsaved changes outlast this action on this screen. They do unless it discards them, or
// opens a screen that isn't in one dialog with this.
pub fn Version.keeps_changes(self, screen: Screen, action: Action) -> Bool {
  if action.discards { return false }
  next = action.opens else return true
  screen.dialog is some(dialog) and @screens.get(next) is some(opened) and opened.dialog == dialog
}
