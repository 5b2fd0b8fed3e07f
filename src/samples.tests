// Helpers that several modules' tests share.
import ./map_file
import ./model { App, Job, Position }
import ./model_files
import ./screens { Fact, Version }
import ./task_list { Task }

// Reads a map that has no `version` line.
pub fn version_of(screens: Str) -> Version { map_file.parse("version \"1\"\n{screens}") }

// Makes a task from goals such as "theme dark, sounds off". A goal such as "name?" is asked for.
pub fn task_of(goals: Str, audience: task_list.Audience = :staff) -> Task {
  var tasks = List<Task>()
  lines = goals.split(',')
    .map(goal => {
      if goal.strip_suffix("?") is some(name) {
        "ask {name} \"your {name}\""
      } else {
        "leave {goal}"
      }
    })
    .join("\n")

  task_list.parse_into(edit tasks, "task t \"T\"\n{lines}", [])
  Task { ..tasks[0], audience }
}

// What the program reads from the files for a model's application and job.
pub fn parsed(app: App, job: Job) -> (Version, Task) {
  var tasks = List<Task>()
  task_list.parse_into(edit tasks, model_files.task_text(job), [])
  (map_file.parse(model_files.map_text(app, "1")), tasks[0])
}

pub fn fact_of(position: Position) -> Fact {
  Fact { setting: "s{position.setting}", value: position.value.name }
}
