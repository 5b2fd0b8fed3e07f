// A task, and the .tasks files that list them. README.md gives the format.
import ./screens { Action, Entry, Fact, TextBox, empty, filled }
import ./source { Line }

pub type Audience = staff | admins

pub data Task {
  id: Text,
  title: Text,
  audience: Audience = :staff,
  intro: List<Text> = [],             // Paragraphs of Markdown.
  goals: List<Fact> = [],             // The settings that the task must leave behind.
  entries: Map<Text, Entry> = Map(),  // What to type, for the goals that only typing meets.
  skipped: List<Text> = [],           // The versions that are known to have no way of doing it.
}

// Adds a file's tasks to those from earlier files.
pub fn parse_into(edit tasks: List<Task>, text: Str, version_names: [Text]) {
  var lines = source.lines(text), start = 0
  while start < lines.size {
    var task = read_header(edit lines[start]), next = start + 1
    if tasks.any(other => other.id == task.id) {
      fail lines[start].mistake("there's already a task `{task.id}`")
    }

    while next < lines.size and not lines[next].is_at("task") {
      task.read_detail(edit lines[next], version_names)
      next += 1
    }

    if task.goals.is_empty() { fail lines[start].mistake("this task has no `leave` line") }
    tasks.push(task)
    start = next
  }
}

// task ID "TITLE" [for admins]
fn read_header(edit line: Line) -> Task {
  line.keyword("task")
  id = line.name("the task's id")
  var task = Task { id, title: line.quoted("the task's title") }
  if line.accept("for") {
    line.keyword("admins")
    task.audience = :admins
  }

  line.end()
  task
}

fn Task.read_detail(edit self, edit line: Line, version_names: [Text]) {
  if line.accept("leave") {
    setting = @read_new_setting(edit line)
    if line.accept_exact() is some(text) {
      @add_entry(setting, :exact(text))
    } else {
      @goals.push(Fact { setting, value: line.name("a value") })
    }
  } else if line.accept("ask") {
    setting = @read_new_setting(edit line)
    @add_entry(setting, :described(line.quoted("words for what to type")))
  } else if line.accept("intro") {
    @intro.push(line.markdown("a paragraph", "an intro"))
  } else if line.accept("skip") {
    name = line.quoted("a version's name")
    if not version_names.has(name) { fail line.mistake("there's no version \"{name}\"") }
    @skipped.push(name)
  } else {
    fail line.expected("task, leave, ask, intro or skip")
  }

  line.end()
}

fn Task.read_new_setting(self, edit line: Line) -> Text {
  setting = line.name("a setting")
  if @lists(setting) { fail line.mistake("this task already lists `{setting}`") }
  setting
}

fn Task.add_entry(edit self, setting: Str, entry: Entry) {
  @goals.push(Fact { setting, value: filled })
  @entries[setting] = entry
}

pub fn Task.lists(self, setting: Str) -> Bool { @goals.any(goal => goal.setting == setting) }

// The one thing that a route may do to a box, if there is one.
pub fn Task.step_for(self, box: TextBox) -> Action? {
  if not @lists(box.setting) { return box.typing(:described(try box.asks)) }
  if @entries.get(box.setting) is some(entry) { return box.typing(entry) }
  if @goals.has(Fact { setting: box.setting, value: empty }) { box.emptying() } else { none }
}
