part of emphasis

pub proof fn without_stars(text: [u8]) {
  require not text.has('*')
  claim has_bold(text, [])
}

proof fn scan_joined(a: [u8], b: [u8]) {
  require scan(a).mode is :plain
  claim scan(a + b) == Scan { ..scan(b), phrases: scan(a).phrases + scan(b).phrases }

  if b.size > 0 { scan_joined(a, b[..b.size - 1]) }
}

pub proof fn joined(a: [u8], b: [u8]) {
  claim if has_bold(a, bold_phrases(a)) and has_bold(b, bold_phrases(b)) {
    has_bold(a + b, bold_phrases(a) + bold_phrases(b))
  }

  if scan(a).mode is :plain { scan_joined(a, b) }
}

// Plain words on either side of a text leave its bold phrases as they are.
pub proof fn framed(before: [u8], text: [u8], after: [u8]) {
  require not before.has('*'), not after.has('*'), has_bold(text, bold_phrases(text))
  claim has_bold(before + text + after, bold_phrases(text))

  without_stars(before)
  without_stars(after)
  joined(before, text)
}
