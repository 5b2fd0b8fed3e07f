// What a map says about one version of an application.

// That a setting has a value, such as `theme` being `dark`.
pub data Fact { setting: Text, value: Text }

pub type Gesture =
  | click
  | open_menu
  | select_tab
  | turn_on
  | turn_off
  | tick
  | untick
  | choose(option: Text)

// One thing that a reader can do to a control. A button has one action, a switch has two, and a
// list has one for each option.
pub data Action {
  label: Text,
  gesture: Gesture,
  conditions: List<Fact> = [],  // The control is visible only while all of these hold.
  sets: Fact? = none,
  saves: Bool = false,
  opens: Text? = none,  // The name of the screen that it leads to.
}

pub data Screen {
  is_for_admins: Bool = false,
  dialog: Text? = none,        // The screens that give the same name here are saved together.
  needs_saving: Bool = false,  // A change here lasts only once an action has saved it.
  actions: List<Action> = [],
}

pub data Version {
  name: Text,
  start: Text,  // The name of the screen that readers start on.
  screens: Map<Text, Screen>,
  assumed: Map<Text, Text>,  // The settings whose starting value is the same for every reader.
}
