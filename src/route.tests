import ./samples { task_of, version_of }

const office = """
  screen "Home"
    button "Options" opens "Options"
    button "Console" opens "Console"
    button "Unlock" sets lock to off
    button "Lock" sets lock to on
  screen "Options"
    button "Dark" sets theme to dark when lock is off
    button "Apply" saves
    button "Back" opens "Home"
  screen "Console" for admins
    button "Shortcut" opens "Options"
  """

// Whether clicking these buttons is a valid way to a dark theme.
fn accepts(
  clicks: Str,
  audience: task_list.Audience = :staff,
  assumption: Str = "",
  map: Str = office,
) -> Bool {
  version = version_of("{assumption}\n{map}")
  actions = version.screens.values().flat_map(screen => screen.actions)
  steps = clicks.words().map(label => {
    actions.first_where(action => action.label == label) else panic("the map has that button")
  })

  is_valid(version, task_of("theme dark", audience), steps)
}

test "a sound route is accepted" {
  expect accepts("Unlock Options Dark Apply") and accepts("Unlock Options Dark Apply Back")
}

test "a control on another screen is refused" { expect not accepts("Unlock Dark Apply") }

test "a control that may be hidden is refused" {
  expect not accepts("Options Dark Apply")
  expect not accepts("Unlock Lock Options Dark Apply")
  expect accepts("Options Dark Apply", assumption: "assume lock is off")
}

test "only an administrator may pass through an administrator's screen, or end on one" {
  clicks = each("Unlock Console Shortcut Dark Apply", "Unlock Options Dark Apply Back Console")
  expect not accepts(clicks) and accepts(clicks, :admins)
}

test "a route has to reach the goal, and save it before leaving the screen" {
  expect not accepts("Unlock Options Apply")
  expect not accepts("Unlock Options Dark")
  expect not accepts("Unlock Options Dark Back Options Apply")
}

test "a dialog's change may be carried to its other screens, and no further" {
  map = """
    screen "Theme" in "Wizard"
      button "Dark" sets theme to dark
      button "Next" opens "Summary"
      button "Fonts" opens "Fonts"
    screen "Summary" in "Wizard"
      button "Back" opens "Theme"
      button "Finish" saves
    screen "Fonts" in "Fonts"
      button "Apply" saves
      button "Close" opens "Summary"
    """

  expect accepts(each("Dark Next Finish", "Dark Next Back Next Finish Back Fonts"), map: map)
  refused = each("Dark", "Dark Next", "Next Finish Back Dark", "Dark Fonts Apply Close Finish")
  expect not accepts(refused, map: map)
}

test "a control that discards is refused until the changes are saved, even on their own screen" {
  map = """
    screen "Theme" in "Options"
      button "Dark" sets theme to dark
      button "Apply" saves
      button "Reset" discards
      button "Cancel" opens "Theme"
    """

  click = each("Reset", "Cancel")
  expect accepts("{click} Dark Apply {click}", map: map)
  expect not accepts("Dark {click} Apply", map: map)
}

test "a box has to get just what the task says, whatever is assumed" {
  version = version_of("assume name is filled\nscreen \"Home\"\nbox \"Name\" sets name")
  box = version.screens.values()[0].boxes[0]
  right = box.typing(:described("your name"))
  expect is_valid(version, task_of("name?"), [right])
  expect not is_valid(version, task_of("name?"), [])
  expect not is_valid(version, task_of("name?"), [box.typing(:described("a name")), right])
  expect not is_valid(version, task_of("name?"), [box.emptying(), right])
  expect not is_valid(version, task_of("name empty"), [right, box.emptying()])
}

test "an unlisted box may only be given the words that it asks for" {
  version = version_of("screen \"Home\"\nbox \"A\" sets a asks \"a name\"\nbox \"B\" sets b")
  [asking, silent] = version.screens.values()[0].boxes else panic("there are two")
  task = Task { id: "t", title: "T" }
  expect is_valid(version, task, [asking.typing(:described("a name"))])

  step = each(
    asking.typing(:described("a number")),
    asking.typing(:exact("a name")),
    asking.emptying(),
    silent.typing(:described("a name")),
  )

  expect not is_valid(version, task, [step])
}

test "a step has to give its own control's location" {
  version = version_of("screen \"Home\"\nbox \"A\" sets a\nwhere \"Up\"\nbutton \"OK\" saves")
  screen = version.screens.values()[0]
  (typing, saving) = (screen.boxes[0].typing(:described("your a")), screen.actions[0])
  expect is_valid(version, task_of("a?"), [typing, saving])
  expect not is_valid(version, task_of("a?"), [Action { ..typing, location: none }, saving])
  expect not is_valid(version, task_of("a?"), [typing, Action { ..saving, location: "Up" }])
}
