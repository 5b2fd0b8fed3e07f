// Helpers that several modules' tests share.
import ./map_file
import ./screens { Version }
import ./task_list { Task }

// Reads a map that has no `version` line.
pub fn version_of(screens: Str) -> Version { map_file.parse("version \"1\"\n{screens}") }

// Makes a task from goals such as "theme dark, sounds off".
pub fn task_of(goals: Str, audience: task_list.Audience = :staff) -> Task {
  var tasks = List<Task>()
  lines = goals.split(',').map(goal => "leave {goal}").join("\n")
  task_list.parse_into(edit tasks, "task t \"T\"\n{lines}", [])
  Task { ..tasks[0], audience }
}
