// The example that README.md begins with.
import server/scenarios { CommandResult }
import ./tool { show_with }

const readme: [u8] = embed "../../README.md"

test "README.md's first maps and task give the article that it shows" with scenarios {
  pieces = (readme.utf8() else panic("README.md is text")).split_text("\n```\n").list()
  [_, older, _, newer, _, task, _, _, _, article, ..] = pieces else panic("it has five blocks")
  expect show_with([older, newer], task) == CommandResult { stdout: "{article}\n" }
}
