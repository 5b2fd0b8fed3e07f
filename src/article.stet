// Writes one task's article, in Markdown.
import ./layout
import ./screens { Action }
import ./task_list { Task }
import ./wording { bold, escape, list_of }

// How the task is done in one version.
pub data Plan { version: Text, start: Text, steps: List<Action>? }

pub fn render(task: Task, plans: [Plan]) -> Text {
  proved require layout.are_distinct(plans.map(plan => plan.version))

  var with_steps = List<Plan>(), routes = List<List<Text>>()
  var already_done = List<Text>(), missing = List<Text>()
  for at, plan in plans {
    invariant routes.size == with_steps.size
    invariant layout.are_distinct(with_steps.map(kept => kept.version))
    invariant every kept in with_steps { plans[..at].has(kept) }
    invariant every route in routes {
      every step in route { layout.is_one_step(step) }
    }

    match plan.steps {
      none => missing.push(plan.version)
      some([]) => already_done.push(plan.version)
      some(steps) => {
        with_steps.push(plan)
        routes.push(steps.map(step => wording.step(step)))
      }
    }
  }

  var blocks: List<Text> = ["# {escape(task.title)}"]
  blocks.extend(task.intro)
  if task.audience is :admins { blocks.push("You need to be an administrator to do this.") }

  names = with_steps.map(plan => plan.version)
  if not names.is_empty() { blocks.push("These steps are for {list_of(names)}.") }
  if not already_done.is_empty() {
    blocks.push("In {list_of(already_done)}, this is already so, and there's nothing to do.")
  }

  if not missing.is_empty() {
    blocks.push("There are no steps for {list_of(missing)}. Ask the service desk for help.")
  }

  if not names.is_empty() {
    blocks.push(
      "{where_to_start(with_steps)} If a setting is already as a step says, leave it and go on."
    )
    blocks.push(layout.numbered_steps(names, routes).join("\n"))
  }

  "{blocks.join("\n\n")}\n"
}

fn where_to_start(plans: [Plan]) -> Text {
  var versions_by_start = Map<Text, List<Text>>()
  for plan in plans {
    versions_by_start.get_or_insert(plan.start, []).push(plan.version)
  }

  versions_by_start
    .map((start, names) => {
      opening = if versions_by_start.size == 1 { "Start" } else { "In {list_of(names)}, start" }
      "{opening} on the {bold(start)} screen."
    })
    .join(" ")
}
