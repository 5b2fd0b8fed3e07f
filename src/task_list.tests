import ./samples

fn parse(text: Str) -> List<Task> {
  var tasks = List<Task>()
  parse_into(edit tasks, text, ["Postbox 2", "Postbox 3"])
  tasks
}

test "a task is for ordinary staff unless it says otherwise" {
  text = """
    task night "Work at night"
      intro "Easier on the eyes."
      leave theme dark
      leave sounds off
      skip "Postbox 2"

    task audit "Turn on auditing" for admins
      leave audit on
    """

  expect parse(text) == [
    Task {
      id: "night",
      title: "Work at night",
      audience: :staff,
      intro: ["Easier on the eyes."],
      goals: [Fact { setting: "theme", value: "dark" }, Fact { setting: "sounds", value: "off" }],
      skipped: ["Postbox 2"],
    },
    Task {
      id: "audit",
      title: "Turn on auditing",
      audience: :admins,
      goals: [Fact { setting: "audit", value: "on" }],
    },
  ]
}

fn mistake_in(text: Str) -> Text {
  _ = parse(text) catch mistake { return "{mistake.line}: {mistake.message}" }
  "none"
}

test mistake_in {
  ""                                       => "none"
  "leave a on"                             => "1: expected `task`, but found `leave`"
  "task t \"T\""                           => "1: this task has no `leave` line"
  "task t \"T\" for staff"                 => "1: expected `admins`, but found `staff`"
  "task t \"T\"\nleave a on\nleave a off"  => "3: this task already lists `a`"
  "task t \"T\"\nleave a is on"            => "2: expected the end of the line, but found `on`"
  "task t \"T\"\nskip \"Postbox 9\""       => `2: there's no version "Postbox 9"`
  "task t \"T\"\nset a on"                 => "2: expected task, leave, ask, intro or skip, but found `set`"
  "task t \"T\"\nleave a on\ntask t \"U\"" => "3: there's already a task `t`"
}

fn task_with(intro: Str) -> Text { "task t \"Use <b> ~~~\"\nintro \"{intro}\"\nleave a on" }

test "an intro is refused for a `<` or a fence, wherever it is and however it's spelled" {
  intro = each("1 < 2", `\<`, "`<`", "Run ```this```", "a ~~~~", "`\u{200b}``", "``\u{1fef}")
  expect parse(task_with(intro)) fails source.Mistake { line: 2, .. }
}

test "any other Markdown in an intro is kept as it is" {
  intro = each("[A](a.md) **b** `c` &lt; 2 > 1", "``a ` b`` ~~old~~", "`` ` ~~ ~", "`~`~`~")
  expect parse(task_with(intro))[0].intro == [intro]
}

test "an `ask` line counts as a `leave` line" {
  ask = `ask phone " your  number"`
  expect mistake_in("task t \"T\"\n{ask}") == "none"
  expect mistake_in("task t \"T\"\n{each("leave phone empty\n{ask}", "{ask}\nleave phone empty")}")
    == "3: this task already lists `phone`"

  task = parse("task t \"T\"\nleave a on\n{ask}\nleave b on")[0]
  expect task.goals.map(goal => "{goal.setting} {goal.value}") == ["a on", "phone filled", "b on"]
  expect task.entries.get("phone") == Entry.described("your number")
}

test "exact text is kept as it's written, and is refused if tidying would change it" {
  expect parse("task t \"T\"\nleave a \"\"\"x\"\" \\ #\u{e9}\" # \"y\"")[0].entries.get("a")
    == Entry.exact("\"x\" \\ #\u{e9}")

  text = each("", " ", " a", "a ", "a  b", "a\tb", "a\u{a0}b", "a\u{200b}b", "e\u{301}", "\u{1fef}")
  expect parse("task t \"T\"\nleave a \"{text}\"") fails source.Mistake { line: 2, .. }
}

test "exact text has no ignorable character, except three after one that isn't ASCII" {
  (before, is_after_ascii) = each(
    ("a", true),
    ("\u{e9}.", true),
    ("a\u{e9}", false),
    ("\u{2764}\u{fe0f}", false),
    ("", true),
  )
  after = each("", "b", "\u{647}")
  for c in samples.ignorable_characters() {
    text = "{before}{c}{after}"
    file = "task t \"T\"\nleave a \"{text}\""
    if c is '\u{200c}' | '\u{200d}' | '\u{fe0f}' and not is_after_ascii {
      expect parse(file)[0].entries.get("a") == Entry.exact(text)
    } else {
      expect parse(file) fails source.Mistake { line: 2, .. }
    }
  }
}
