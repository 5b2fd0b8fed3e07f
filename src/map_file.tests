import random
import ./samples

const sample = """
  version "Postbox 3"
  assume tips is on

  screen "Inbox"
    menu "Tools" opens "Options"
    button "Help"

  screen "Options" for admins in "Preferences"
    tab "Mail" opens "Inbox"
    switch "Sounds" sets sounds
    checkbox "Hide previews" sets previews to off otherwise on when sounds is on and tips is on
    list "Theme" sets theme when sounds is off
      option "Light" means light
      option "Dark" means dark when previews is on
    button "OK" sets tips to off saves opens "Inbox"
  """

fn fact(setting: Str, value: Str) -> Fact { Fact { setting, value } }

fn screen_of(version: Version, name: Str) -> Screen {
  version.screens.get(name) else panic("the sample has that screen")
}

test "a map gives its screens, and readers start on the first" {
  version = parse(sample)
  expect version.name == "Postbox 3" and version.start == "Inbox"
  expect version.assumed == Map.of_pairs([("tips", "on")])
  expect screen_of(version, "Inbox") == Screen {
    actions: [
      Action { label: "Tools", gesture: :open_menu, opens: "Options" },
      Action { label: "Help", gesture: :click },
    ],
  }

  options = screen_of(version, "Options")
  expect options.is_for_admins and options.can_save and options.dialog == "Preferences"
}

test "each thing that can be done to a control has its words and its effect" {
  actions = screen_of(parse(sample), "Options").actions
  expect actions.map(action => (wording.step(action), action.sets)) == [
    ("Select the **Mail** tab.", none),
    ("Turn on **Sounds**.", fact("sounds", "on")),
    ("Turn off **Sounds**.", fact("sounds", "off")),
    ("Select the **Hide previews** checkbox.", fact("previews", "off")),
    ("Clear the **Hide previews** checkbox.", fact("previews", "on")),
    ("In the **Theme** list, choose **Light**.", fact("theme", "light")),
    ("In the **Theme** list, choose **Dark**.", fact("theme", "dark")),
    ("Click **OK**.", fact("tips", "off")),
  ]

  expect actions[4].conditions == [fact("sounds", "on"), fact("tips", "on")]
  expect actions[6].conditions == [fact("sounds", "off"), fact("previews", "on")]
  expect actions[7].saves and actions[7].opens == "Inbox"
}

fn mistake_in(text: Str) -> Text {
  _ = parse(text) catch mistake { return "{mistake.line}: {mistake.message}" }
  "none"
}

test mistake_in {
  "# nothing"                   => "1: the map is empty"
  "screen \"A\""                => "1: expected `version`, but found `screen`"
  "version \"1\""               => "1: this version has no screens"
  "version \"1\"\nbutton \"B\"" => "2: a control has to follow a `screen` line"
}

// These lines follow a header and a screen, so the first is line 3.
fn mistake_on_screen(lines: Str) -> Text { mistake_in("version \"1\"\nscreen \"A\"\n{lines}") }

test mistake_on_screen {
  `screen "A"`                         => `3: there's already a screen "A"`
  `screen "B" for admin`               => "3: expected `admins`, but found `admin`"
  `screen "B" admins`                  => "3: expected the end of the line, but found `admins`"
  `screen "B" in D`                    => "3: expected a dialog's name in double quotes, but found `D`"
  `screen "B" in "D" for admins`       => "3: expected the end of the line, but found `for`"
  `button "B" opens "Nowhere"`         => `3: there's no screen "Nowhere"`
  `switch "S" sets s when s is yes`    => "3: nothing in this map sets `s` to `yes`"
  `switch "S" sets s to a otherwise a` => "3: the two positions need different values"
  `list "L" sets s`                    => "3: this list has no options"
  "list \"L\" sets s\nbutton \"B\""    => "3: this list has no options"
  `option "O" means o`                 => "3: an option has to follow a `list` line"
  "assume s is a\nassume s is b"       => "4: `s` is already assumed"
  "button \"B\"\nbutton \"B\""         => `4: a reader couldn't tell this from the other "B" on the screen`
  "button \"B\"\ntab \"B\"\nscreen \"C\"\nbutton \"B\"" => "none"
}

test "of the mistakes that take the whole map to see, the kind decides which is reported" {
  // Each of these is reported ahead of those on the lines before it.
  mistakes: List<(Text, Text)> = [
    (`screen "B" in "D"`, "no control in the dialog \"D\" `saves`"),
    (`switch "S" sets s`, "this has two positions, but `s` has more values in this map"),
    (`button "T" when t is on`, "nothing in this map sets `t` to `on`"),
    (`button "O" opens "Nowhere"`, `there's no screen "Nowhere"`),
    ("assume b is on", "`b` has a box, so only a box can set it, and it's `filled` or `empty`"),
    (`button "X" now`, "expected the end of the line, but found `now`"),
  ]

  var lines = "assume s is auto\nbox \"B\" sets b"
  for at, (line, message) in mistakes {
    lines.add("\n{line}")
    expect mistake_on_screen(lines) == "{at + 5}: {message}"
  }
}

test "of two mistakes in a control's lines, the one that's read first is reported" {
  list = `list "L" sets s`
  twin = `a reader couldn't tell this from the other "B" on the screen`
  expect mistake_on_screen("button \"B\"\nbutton \"B\" now") == "4: {twin}"
  expect mistake_on_screen("box \"B\" sets s\nbox \"B\" sets s\nwhere") == "4: {twin}"
  expect mistake_on_screen("button \"B\" now\nwhere").starts_with("3: expected the end")
  expect mistake_on_screen("{list} now").starts_with("3: expected the end")
  expect mistake_on_screen("{list}\nnonsense") == "3: this list has no options"
  expect mistake_on_screen("{list}\nwhere \"A\"\nwhere \"B\"").starts_with("5: `where` has to")

  no_screen = "a control has to follow a `screen` line"
  expect mistake_in("version \"1\"\nbutton \"B\" now\nwhere") == "2: {no_screen}"
  expect mistake_in("version \"1\"\n{list}\noption \"O\" means o now") == "3: {no_screen}"
  expect mistake_in("version \"1\"\n{list}") == "2: this list has no options"
}

test "a switch can't stand for a setting that has a third value" {
  other =
    each("assume s is auto", `button "B" sets s to auto`, `switch "T" sets s to on otherwise auto`)
  expect mistake_on_screen("switch \"S\" sets s\n{other}")
    == "3: this has two positions, but `s` has more values in this map"
}

test "a dialog needs a control that saves, on any one of its own screens" {
  dialog = "screen \"B\" in \"D\"\nscreen \"C\" in \" D \""
  ok = `button "OK" saves`
  expect mistake_on_screen("{dialog}\n{ok}") == "none"

  elsewhere = each(`screen "D"`, `screen "E" in "d"`)
  expect mistake_on_screen("{dialog}\n{elsewhere}\n{ok}")
    == "3: no control in the dialog \"D\" `saves`"
}

fn discards(control: Str) -> Bool {
  screen_of(parse("version \"1\"\nscreen \"A\"\n{control}"), "A").actions[0].discards
}

test discards {
  `button "Abandon" discards opens "A"` => true
  `menu "Leave" discards`               => true
  `tab "Other" discards opens "A"`      => true
  `button "Cancel" opens "A"`           => true
  `button "Cancel" discards`            => true
  `button "Cancel" saves`               => false
  `button "Cancel" sets s to off`       => false
  `menu "Cancel" opens "A"`             => false
  `tab "Cancel" opens "A"`              => false
  `button "cancel" opens "A"`           => false
  `button "Cancel all" opens "A"`       => false
  `button "Close" opens "A"`            => false
}

test "a control that discards can't also set or save" {
  other = each("saves", "sets s to on", "sets s to on saves")
  expect mistake_on_screen("button \"B\" {other} discards opens \"A\"")
    == "3: a control that `discards` can't have `sets` or `saves`"
  expect mistake_on_screen("button \"B\" discards {other}").starts_with("3: expected the end")
}

test "a box's setting is filled or empty, and several boxes may share it" {
  map = """
    version "1"
    assume name is empty
    screen "A"
      button "Next" when name is filled
      box "Name" sets name
      box "Nickname" sets name when name is empty
    """

  expect screen_of(parse(map), "A").boxes == [
    TextBox { label: "Name", setting: "name" },
    TextBox { label: "Nickname", setting: "name", conditions: [fact("name", "empty")] },
  ]
}

test "any other use of a box's setting is refused at its own line, before or after the box" {
  misuse = each(
    "assume s is on",
    `button "B" when s is on`,
    `box "B" sets t when s is filled and s is on`,
    `button "B" sets s to empty`,
    `tab "B" sets s to filled`,
    `switch "B" sets s to filled otherwise empty`,
    `checkbox "B" sets s`,
    "list \"B\" sets s\noption \"None\" means empty",
  )

  message = "`s` has a box, so only a box can set it, and it's `filled` or `empty`"
  expect mistake_on_screen("{misuse}\nscreen \"C\"\nbox \"S\" sets s") == "3: {message}"
  expect mistake_on_screen("box \"S\" sets s\n{misuse}") == "4: {message}"
}

test "two boxes on a screen need different labels" {
  expect mistake_on_screen("box \"B\" sets s\nbutton \"B\"\nbox \"B\" sets t")
    == `5: a reader couldn't tell this from the other "B" on the screen`
}

test "no ignorable character tells two controls or options apart, but each is kept in a label" (
  seed: u64,
) {
  var rng = random.new(seed)

  // Nearly all of the rest are reserved.
  hidden =
    samples.ignorable_characters().filter(c => Int(c) < 0xe0080 and not c.is_unsafe_to_print())
  controls: List<Text> = [
    `button "%"`,
    `menu "%"`,
    `tab "%"`,
    `switch "%" sets s`,
    `checkbox "%" sets s`,
    `box "%" sets s`,
    "list \"%\" sets s\noption \"O\" means o",
    "list \"L\" sets s\noption \"%\" means o",
  ]

  for control in controls {
    // Each is written as the same letters and blanks, with hidden characters anywhere among them.
    [first, second] = List.filled_by(2, _ => {
      var label = ""
      for c in " Cafe\u{301}  \u{645} ".chars {
        if rng.below(4) == 0 { label.push_char(hidden[rng.below(hidden.size)]) }
        label.push_char(c)
      }

      control.replace("%", label)
    }) else panic("there are two")

    expect mistake_on_screen("{first}\n{second}")
      .starts_with("{2 + 2 * control.lines().size}: a reader couldn't tell")
    expect mistake_on_screen("{first}\n{second.replace("\u{301}", "")}") == "none"
  }

  label = "\u{645}\u{200c}\u{634}\u{2063}"
  expect screen_of(samples.version_of("screen \"A\"\ntab \"{label}\""), "A").actions[0].label
    == label
}

test "a `where` line goes with every action of the control before it, and with no other" {
  map = """
    version "1"
    screen "A"
      button "Help"
      switch "Sounds" sets sounds
        where "On the left"
      list "Theme" sets theme
        where "On the right"
        option "Light" means light
        option "Dark" means dark
      list "Size" sets size
        option "Large" means large
      box "Name" sets name
      box "Phone" sets phone
        where "Below"
    """

  screen = screen_of(parse(map), "A")
  expect screen.actions.map(action => wording.step(action)) == [
    "Click **Help**.",
    "On the left, turn on **Sounds**.",
    "On the left, turn off **Sounds**.",
    "On the right, in the **Theme** list, choose **Light**.",
    "On the right, in the **Theme** list, choose **Dark**.",
    "In the **Size** list, choose **Large**.",
  ]

  expect screen.boxes.map(box => wording.step(box.emptying()))
    == ["Delete any text in the **Name** box.", "Below, delete any text in the **Phone** box."]
}

test "a `where` line is refused after anything but a control's line" {
  before = each(
    "button \"B\"\nscreen \"C\"",
    "button \"B\"\nassume s is on",
    "button \"B\"\nwhere \"Here\"",
    "box \"B\" sets s\nwhere \"Here\"",
    "list \"L\" sets s\nwhere \"Here\"",
    "list \"L\" sets s\noption \"O\" means o",
  )

  message = "`where` has to come directly after a control's line"
  expect mistake_on_screen("{before}\nwhere \"There\"") == "5: {message}"
  expect mistake_in("version \"1\"\nwhere \"There\"") == "2: {message}"
}

test "a `where` line is one quoted text, and is refused for whatever an intro is" {
  rest = each(
    "",
    "Here",
    `""`,
    `"Here" when s is on`,
    `"1 < 2"`,
    `"a ~~~"`,
    "\"`\u{200b}``\"",
    "\"a\u{202e}b\"",
  )

  expect mistake_on_screen("switch \"S\" sets s\nwhere {rest}").starts_with("4: ")
}

test "a `where` line neither tells two controls apart nor stands in for a list's options" {
  (control, line) = each(
    (`button "B"`, 5),
    (`checkbox "B" sets s`, 5),
    (`box "B" sets s`, 5),
    (`list "B" sets s`, 8),
  )

  options = if control.starts_with("list") { "\noption \"O\" means o" } else { "" }
  expect mistake_on_screen(
    "{control}\nwhere \"Left\"{options}\n{control}\nwhere \"Right\"{options}"
  ) == "{line}: a reader couldn't tell this from the other \"B\" on the screen"
  expect mistake_on_screen("list \"L\" sets s\nwhere \"Left\"") == "3: this list has no options"
}
