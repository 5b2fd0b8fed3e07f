// How a span of code in a line of Markdown is read, by CommonMark's rules. Only claims use this.

// How many backticks in a row come just before this position.
pub spec fn run_before(text: [u8], end: Int) -> Int {
  claim 0 <= result <= max(end, 0)

  if 0 < end <= text.size and text[end - 1] == '`' { run_before(text, end - 1) + 1 } else { 0 }
}

// Whether the Markdown is one whole span, which appears as `text`. The run of backticks that opens
// it closes it at its very end and no sooner, so nothing inside is markup and nothing after is
// code.
pub spec fn is_code_for(markdown: [u8], text: [u8]) -> Bool {
  fence = markdown.find_where(byte => byte != '`') else return false
  if fence == 0 or markdown.size <= 2 * fence { return false }

  inside = markdown[fence..markdown.size - fence]
  markdown.ends_with(markdown[..fence])
    and inside.last() != '`'
    and (every end in 0..=inside.size { run_before(inside, end) < fence })
    and without_padding(inside) == text
}

// One space is dropped from each end, if both have one.
spec fn without_padding(inside: [u8]) -> [u8] {
  is_padded = inside.size >= 2
    and inside[0] == ' '
    and inside[inside.size - 1] == ' '
    and any byte in inside { byte != ' ' }
  if is_padded { inside[1..inside.size - 1] } else { inside }
}
