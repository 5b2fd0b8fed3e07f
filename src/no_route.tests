import random
import ./mazes
import ./model { App, Job }
import ./planner { find_route, route_for, sign_in }
import ./samples { checklist, fact_of }

test "a task with no route is explained" {
  screens = """
    screen "Home"
      button "Left" opens "Left"
      button "Right" opens "Right"
      switch "Locked" sets locked when locked is off
    screen "Left"
      switch "A" sets a
    screen "Right"
      switch "B" sets b
    screen "Orphan"
      switch "C" sets c
    """

  expect route_for(screens, "a on, b yes") == "no control sets `b` to `yes`"
  expect route_for(screens, "c on") == "no control that sets `c` to `on` can be reached"
  expect route_for(screens, "locked on") == "no control that sets `locked` to `on` can be reached"
  expect route_for(screens, "a on, b on") == NoRoute.no_order.reason()
}

const key_is_needed =
  "the box for `key` has to be filled, but it has no `asks` and the task doesn't list it"

test "a box that would have to be emptied is named, even if it asks for something" {
  screens = sign_in.replace("sets name", each("sets name", "sets name asks \"any name\""))
  expect route_for(screens, "guest on")
    == "the box for `name` has to be emptied, but the task doesn't list it"
}

test "the box that's named isn't one that a route could go round, however long the task" {
  (switches, goals) = checklist(each(1, 30))
  screens = """
    screen "Home"
      {switches}
      box "Code" sets code
      button "Quick" opens "Options" when code is filled
      switch "Expert" sets expert
      switch "Labs" sets labs when expert is on
      button "More" opens "Options" when labs is on
    screen "Options"
      box "Key" sets key
      switch "Macros" sets macros
      button "Apply" saves when key is filled
    """

  expect route_for(screens, "{goals}, macros on") == key_is_needed
  expect not route_for(screens, "{goals}, macros on, missing on").contains("box")
}

test "a box is named whether an administrator could go round it, or is stopped by it too" {
  screens = """
    screen "Home"
      box "Key" sets key
      switch "A" sets a when key is filled
      button "Console" opens "Console"
    screen "Console" for admins
      switch "A" sets a
      switch "B" sets b when key is filled
    """

  expect route_for(screens, each("a on", "b on")) == key_is_needed
}

test "nothing but a box takes typing" {
  other = each("", "assume name is filled", `button "Fill" sets name to filled`)
  expect route_for("screen \"Home\"\n{other}", "name?") == "there's no box to type `name` in"
}

// Whether a reason is true in the model. A goal that's blamed mustn't be one that holds already.
fn is_true_of(reason: NoRoute, app: App, job: Job) -> Bool {
  as_admin = Job { ..job, is_for_admins: true }
  unmet = job.goals.filter(goal => not app.assumed.has(goal) or job.typed.has(goal.setting))

  // If only a box stops the route, no other reason will do.
  in_the_way = app.changes_in_the_way(job)
  if not in_the_way.is_empty() {
    return reason is :unlisted_box(fact) and in_the_way.any(change => fact_of(change) == fact)
  }

  app.least_cost(job) is none and match reason {
    :no_box(name) =>
      job.typed.any((setting, _) => name == "s{setting}" and not app.has_box_for(setting))
    :no_entry(name) => unmet.any(goal => {
      fact_of(goal) == Fact { setting: name, value: "filled" }
        and app.has_box_for(goal.setting)
        and not job.typed.has(goal.setting)
    })
    :unlisted_box(fact) => app.changes_in_the_way(as_admin).any(change => fact_of(change) == fact)
    :no_control(fact) => unmet.any(goal => fact_of(goal) == fact and not app.has_control_for(goal))
    :out_of_reach(fact) => unmet.any(goal => {
      fact_of(goal) == fact
        and app.has_control_for(goal)
        and not app.can_reach_control_for(as_admin, goal)
    })
    :admins_only => app.least_cost(as_admin) is not none
    :no_order => app.least_cost(as_admin) is none and unmet.all(goal => app.has_control_for(goal))
    :too_tangled => false
  }
}

test "the reason given for having no route is true" (seed: u64) {
  var rng = random.new(seed)
  for (app, job) in mazes.random_cases(edit rng, 100) {
    (version, task) = samples.parsed(app, job)
    _ = find_route(version, task) catch reason { expect is_true_of(reason, app, job) }
  }
}
