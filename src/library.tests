import random
import ./mazes
import ./model { App, Job }
import ./model_files
import ./trees

// The steps that someone with this version follows, going by nothing but the article's text.
fn read_as(version: Str, markdown: Str) -> List<Text>? {
  var steps = List<Text>(), is_covered = false, is_my_branch = false
  for line in markdown.lines() {
    names_me = line.contains("**{version}**")
    if line.starts_with("There are no steps for") and names_me { return none }
    if line.ends_with("nothing to do.") and names_me { return [] }
    if line.starts_with("These steps are for") { is_covered = names_me }
    if line.trim().starts_with("- In ") { is_my_branch = names_me }

    (number, some(words)) = line.trim().cut_text(". ") else continue
    if number.to_int() is none or words == "Follow the steps for your version." { continue }
    if is_my_branch or not line.starts_with(" ") { steps.push(words) }
  }

  expect is_covered
  steps
}

// The screen that the article tells someone with this version to start on.
fn start_for(version: Str, markdown: Str) -> Text? {
  line = try markdown.lines().first_where(line => line.contains("leave it and go on."))
  sentences = line.split_text(". ").filter(sentence => {
    sentence.starts_with("Start") or sentence.contains("**{version}**")
  })

  [mine] = sentences else return none
  Text(try (try mine.cut_text(" on the **").1).strip_suffix("** screen"))
}

fn draft_for(apps: [App], job: Job) -> Draft {
  var files = List<SourceFile>()
  for version, app in apps {
    text = model_files.map_text(app, "V{version}")
    files.push(SourceFile { name: "{version}.map", kind: :map, text })
  }

  files.push(SourceFile { name: "desk.tasks", kind: :tasks, text: model_files.task_text(job) })
  sources = load(files)
  sources.draft(sources.tasks[0])
}

// Follows the article in each version, and expects the best route wherever there's one.
fn expect_best_routes(apps: [App], job: Job, draft: Draft) {
  for version, app in apps {
    if read_as("V{version}", draft.markdown) is some(steps) {
      cost = app.follow(job, steps)
      expect cost is not none and cost == app.least_cost(job)
      expect steps.is_empty() or start_for("V{version}", draft.markdown) == app.pages[0].name
    } else {
      expect app.least_cost(job) is none
    }
  }

  expect draft.gaps.size == apps.count(app => app.least_cost(job) is none)
}

// Expects a note for each other setting that following the article leaves changed, and no more.
fn expect_notes(apps: [App], job: Job, draft: Draft) {
  var notes = List<Text>()
  for version, app in apps {
    steps = read_as("V{version}", draft.markdown) else continue
    changes = (app.walk(job, steps) else panic("the steps don't do the job")).changes
    for setting in 0..app.values.size {
      left =
        changes.last_where(change => change.position.setting == setting)?.position else continue
      if job.lists(setting) or app.assumed.has(left) { continue }
      notes.push("job: the steps for \"V{version}\" also set `s{setting}` to `{left.value.name}`")
    }
  }

  expect draft.notes.sorted() == notes.sorted()
}

test "following the article's text does the task in each version that allows it" (seed: u64) {
  var rng = random.new(seed), apps = List<App>()
  job = mazes.random_job(edit rng)
  for _ in 0..6 { apps.push(mazes.random_app(edit rng)) }
  draft = draft_for(apps, job)
  expect_best_routes(apps, job, draft)
  expect_notes(apps, job, draft)
}

test "following the article's text does the task in near copies that have boxes" (seed: u64) {
  var rng = random.new(seed)
  tree = trees.random_app(edit rng, 4, 3)
  plain_job = trees.random_job(edit rng, tree, 2)
  job = mazes.with_box_goals(edit rng, plain_job, tree.values.size)
  var apps: List<App> = [mazes.with_boxes(edit rng, tree)]
  for _ in 0..3 { apps.push(trees.next_version(edit rng, apps[0])) }
  apps.push(mazes.with_boxes(edit rng, tree))

  draft = draft_for(apps, job)
  expect_best_routes(apps, job, draft)
  expect_notes(apps, job, draft)
  expect draft.markdown.contains("go on. Before you type in a box, delete what's in it.\n")
    == draft.markdown.contains(" box, type ")
}

test "following the article's text loses no change in dialogs inside others" (seed: u64) {
  var rng = random.new(seed)
  tree = trees.random_app(edit rng, 6, 4)
  job = trees.random_job(edit rng, tree, 3)
  apps = List.filled_by(4, _ => mazes.with_discards(edit rng, trees.with_nested_dialogs(tree)))
  expect_best_routes(apps, job, draft_for(apps, job))
}

// Whether the article lets a reader leave this step out, if they have its setting already.
fn is_optional(step: Str, markdown: Str) -> Bool {
  some(advice) = markdown.cut_text(" If a ").1 else return false
  kinds = advice.cut_text(" is already as a step says, leave it").0
  kinds.contains("setting")
    or (kinds.contains("switch") and step.starts_with("Turn "))
    or (kinds.contains("checkbox") and step.ends_with(" checkbox."))
    or (kinds.contains("list") and step.contains(" list, choose "))
}

test "a reader who leaves out the steps that the article lets them still does the task" (
  seed: u64,
) {
  var rng = random.new(seed)
  for (app, job) in mazes.random_cases(edit rng, 20) {
    markdown = draft_for([app], job).markdown
    steps = read_as("V0", markdown) else continue
    for one in app.for_each_reader() {
      expect one.works_with_omissions(job, steps, step => is_optional(step, markdown))
    }
  }
}

// Some versions, each a near copy of an earlier one, and a job that the first can do.
fn random_family(edit rng: random.Rng) -> (List<App>, Job) {
  var apps: List<App> = [trees.random_app(edit rng, 6, 5)]
  for _ in 0..rng.between(2, 6) {
    apps.push(trees.next_version(edit rng, apps[rng.below(apps.size)]))
  }

  goal_count = rng.between(3, 5)
  (apps, trees.random_job(edit rng, apps[0], goal_count))
}

test "following the article's text does the task in versions that are near copies" (seed: u64) {
  var rng = random.new(seed)
  (apps, job) = random_family(edit rng)
  draft = draft_for(apps, job)
  expect_best_routes(apps, job, draft)
  expect_notes(apps, job, draft)
}

test "following the article's text does the task in near copies that differ in `where` lines" (
  seed: u64,
) {
  var rng = random.new(seed)
  (family, job) = random_family(edit rng)
  hinted = mazes.with_hints(edit rng, family[0])
  apps = family + [hinted, trees.next_version(edit rng, hinted), mazes.with_hints(edit rng, hinted)]
  draft = draft_for(apps, job)
  expect_best_routes(apps, job, draft)
  expect_notes(apps, job, draft)
}

// The outer list of steps, with B for a branch and s for a run of shared steps.
fn shape_of(markdown: Str) -> Text {
  var shape = ""
  for line in markdown.lines().filter(line => line.cut('.').0.to_int() is not none) {
    if line.ends_with("your version.") {
      shape.add("B")
    } else if not shape.ends_with("s") {
      shape.add("s")
    }
  }

  shape
}

test "near copies give shared steps before, between and after branches, and every other layout" {
  var rng = random.new(1), articles = List<Text>()
  for _ in 0..200 {
    (apps, job) = random_family(edit rng)
    articles.push(draft_for(apps, job).markdown)
  }

  expect articles.count(text => shape_of(text).contains("sBsBs")) >= 10
  for layout in [", skip this step.", ", start on the", "\n    - In", "There are no steps"] {
    expect articles.count(text => text.contains(layout)) >= 10
  }
}

// By CommonMark's rules, only a code fence and raw HTML can outlast the blank line that ends a
// paragraph. This looks for whatever could begin either.
fn can_swallow_later_lines(line: Str) -> Bool {
  text = line.trim_start()
  if text.starts_with("```") or text.starts_with("~~~") { return true }

  var is_escaped = false, is_after_bracket = false
  for byte in text.bytes {
    if is_after_bracket and (byte.is_letter() or byte is '!' | '?' | '/') { return true }
    is_after_bracket = byte == '<' and not is_escaped
    is_escaped = byte == '\\' and not is_escaped
  }

  false
}

// The last two are a zero-width space and a Greek accent, which are read as nothing and a backtick.
const markup: List<Text> = [
  "<",
  "!--",
  "?",
  "pre",
  "details>",
  "`",
  "``",
  "~",
  "~~",
  "\\",
  " ",
  "\u{200b}",
  "\u{1fef}",
]

test "whatever is written between quotes, it's refused or it leaves the steps on show" (seed: u64) {
  var rng = random.new(seed)
  for _ in 0..200 {
    var quoted: List<Text> = ["V", "Home", "Theme", "Dark", "Title", "First", "Second"]
    text = List.filled_by(rng.between(1, 5), _ => markup[rng.below(markup.size)]).join("")
    quoted[rng.below(quoted.size)] = text
    [version, screen, label, option, title, first, second] = quoted else panic("there are seven")

    map = """
      version "{version}"
      screen "{screen}"
        list "{label}" sets theme
          option "{option}" means dark
      """

    task = """
      task night "{title}"
        intro "{first}"
        intro "{second}"
        leave theme dark
      """

    sources = load([
      SourceFile { name: "a.map", kind: :map, text: map },
      SourceFile { name: "a.tasks", kind: :tasks, text: task },
    ]) catch _ {
      continue
    }

    lines = sources.draft(sources.tasks[0]).markdown.lines()
    expect lines.filter(line => can_swallow_later_lines(line)) == []
    expect lines.any(line => line.starts_with("1. In the "))
  }
}

// Reads a line from the left as CommonMark does, and gives the text of its first span of code and
// what follows that.
fn first_code_in(line: Str) -> (Text, Text)? {
  var start = 0
  while try line.get(start) != '`' {
    start += if line[start] == '\\' { 2 } else { 1 }
  }

  opened = line.skip(start, "`")
  var at = opened
  loop {
    at += try line[at..].find('`')
    end = line.skip(at, "`")
    if end - at == opened - start {
      code = line[opened..at]
      is_padded = code.starts_with(" ") and code.ends_with(" ") and not code.is_blank()
      return (if is_padded { code[1..code.size - 1] } else { code }, line[end..])
    }

    at = end
  }
}

fn article_for_box(label: Str, text: Str, where_line: Str = "") -> Text {
  map = "version \"V\"\nscreen \"Home\"\nbox \"{label}\" sets s\n{where_line}\nbutton \"OK\" saves"
  sources = load([
    SourceFile { name: "a.map", kind: :map, text: map },
    SourceFile {
      name: "a.tasks",
      kind: :tasks,
      text: "task t \"T\"\nleave s \"{text.replace("\"", "\"\"")}\"",
    },
  ])

  sources.draft(sources.tasks[0]).markdown
}

test "exact text is refused, or reads back as it was and changes nothing else" (seed: u64) {
  var rng = random.new(seed)
  pieces = markup + ["\"", "**V**", "&amp;", "#", "\u{e9}", "nothing to do."]
  for _ in 0..100 {
    label = "A" + markup[rng.below(markup.size)]
    text = List.filled_by(rng.between(1, 6), _ => pieces[rng.below(pieces.size)]).join("")
    is_tidy = text.words().list().join(" ") == text
      and not text.contains("\u{200b}")
      and not text.contains("\u{1fef}")
    if not is_tidy {
      expect article_for_box(label, text) fails LoadError { .. }
      continue
    }

    (before, some(step)) = article_for_box(label, text).cut_text("\n1. ") else panic("it has steps")
    expect before == article_for_box(label, "plain").cut_text("\n1. ").0
    expect first_code_in(step) == (text, ".\n2. Click **OK**.\n")
  }
}

test "whatever a `where` text is, it's refused or exact text after it is still code" (seed: u64) {
  var rng = random.new(seed)
  for _ in 0..100 {
    [hint, text] = List.filled_by(2, _ => {
      List.filled_by(rng.between(1, 5), _ => markup[rng.below(markup.size)]).join("")
    }) else panic("there are two")

    markdown = article_for_box("A", text, "where \"{hint}\"") catch _ { continue }
    (_, some(steps)) = markdown.cut_text("\n1. ") else panic("it has steps")
    expect not can_swallow_later_lines(steps.cut_text(" box, type ").0)

    var last_code = first_code_in(steps) else panic("it has code")
    while first_code_in(last_code.1) is some(next) { last_code = next }
    expect last_code == (text, ".\n2. Click **OK**.\n")
  }
}
