// All the maps and tasks that a service desk keeps in one folder.
import ./article { Plan }
import ./layout
import ./map_file
import ./planner
import ./screens { Version }
import ./source { Mistake }
import ./task_list { Task }

pub type Library { versions: List<Version>, pub readonly tasks: List<Task> }
  // A version's name is all that a reader has to go by.
  claim layout.are_distinct(@versions.map(version => version.name))

pub type FileKind = map | tasks

pub data SourceFile { name: Text, kind: FileKind, text: Text }

pub data LoadError { message: Text }

// Returns none for a file that's no part of the library, such as an editor's hidden copy.
pub fn kind_of(file_name: Str) -> FileKind? {
  if file_name.starts_with(".") { return none }
  (_, extension) = file_name.cut_last('.')
  FileKind.from_name((try extension).lower_ascii())
}

// Versions and tasks keep the order of the files.
pub fn load(files: [SourceFile]) -> Library {
  var versions = List<Version>(), names = List<Text>(), tasks = List<Task>()
  for file in files {
    invariant names == versions.map(version => version.name) and layout.are_distinct(names)

    if file.kind is not :map { continue }
    version = map_file.parse(file.text) catch mistake { fail error_in(file, mistake) }
    if names.has(version.name) {
      fail LoadError { message: "{file.name}: another map is also for \"{version.name}\"" }
    }

    names.push(version.name)
    versions.push(version)
  }

  if versions.is_empty() { fail LoadError { message: "the folder has no .map file" } }

  for file in files {
    if file.kind is not :tasks { continue }
    task_list.parse_into(edit tasks, file.text, names) catch mistake {
      fail error_in(file, mistake)
    }
  }

  if tasks.is_empty() {
    fail LoadError { message: "the folder has no .tasks file with a task in it" }
  }

  Library { versions, tasks }
}

fn error_in(file: SourceFile, mistake: Mistake) -> LoadError {
  LoadError { message: "{file.name}:{mistake.line}: {mistake.message}" }
}

// An article, and what its author should know about it.
pub data Draft {
  markdown: Text,
  gaps: List<Text>,   // Why a version has no steps, unless the task skips it.
  notes: List<Text>,  // What the steps change besides the task's settings.
}

pub fn Library.draft(self, task: Task) -> Draft {
  var plans = List<Plan>(), gaps = List<Text>(), notes = List<Text>()
  for at, version in @versions {
    invariant plans.size == at and every i in 0..at { plans[i].version == @versions[i].name }

    var plan = Plan { version: version.name, start: version.start, steps: none }
    if not task.skipped.has(version.name) {
      plan.steps = planner.find_route(version, task) catch e {
        gaps.push("{task.id}: no steps for \"{version.name}\": {e.reason()}")
        none
      }
    }

    for change in planner.side_effects(version, task, plan.steps else []) {
      notes.push(
        "{task.id}: the steps for \"{version.name}\" also set `{change.setting}` to `{change.value}`"
      )
    }

    plans.push(plan)
  }

  Draft { markdown: article.render(task, plans), gaps, notes }
}
