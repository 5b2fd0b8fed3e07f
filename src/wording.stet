// The words of a step, in Markdown.
import ./screens { Action }

pub fn step(action: Action) -> Text {
  label = bold(action.label)
  match action.gesture {
    :click => "Click {label}."
    :open_menu => "Open the {label} menu."
    :select_tab => "Select the {label} tab."
    :turn_on => "Turn on {label}."
    :turn_off => "Turn off {label}."
    :tick => "Select the {label} checkbox."
    :untick => "Clear the {label} checkbox."
    :choose(option) => "In the {label} list, choose {bold(option)}."
  }
}

pub fn bold(text: Str) -> Text { "**{escape(text)}**" }

// Makes text appear as it's written, in the middle of a line of Markdown.
pub fn escape(text: Str) -> Text {
  var escaped = ""
  for c in text.chars {
    if c is '\\' | '`' | '*' | '_' | '[' | ']' | '<' | '>' | '&' | '~' | '#' | '|' | '$' {
      escaped.push('\\')
    }

    escaped.push_char(c)
  }

  escaped
}

expect bold("Café") == "**Café**"
expect bold(`<b>*.tmp & C:\`) == `**\<b\>\*.tmp \& C:\\**`
