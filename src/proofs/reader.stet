part of reader

pub spec fn is_spaces(text: [u8]) -> Bool {
  every byte in text { byte == ' ' }
}

proof fn indent_is_found(indent: [u8], text: [u8]) {
  require is_spaces(indent), text.size > 0, text[0] != ' '
  claim (indent + text).find_where(byte => byte != ' ') == indent.size
  claim (indent + text)[indent.size..] == text
}

pub proof fn item_reads_back(indent: [u8], number: Size, words: [u8]) {
  require is_spaces(indent)

  spec digits = signed_decimal(number)
  claim kind_of(indent + digits + ". " + words)
    == :item(indent.size, number, digits.size + 2, words)
  claim not digits.has('\n')

  text = digits + ". " + words
  indent_is_found(indent, text)
  cut_join(digits, '.', " " + words)
}

pub spec fn is_paragraph(line: [u8]) -> Bool { kind_of(line) is :statement(_, _) | :prose }

// Paragraphs above a list don't change how it's followed, and it doesn't change what they say.
pub proof fn paragraphs_then_list(paragraphs: [List<u8>], list: [List<u8>], version: [u8]) {
  require every line in paragraphs { is_paragraph(line) }
  require every line in list { kind_of(line) is not :statement(_, _) }
  claim progress(paragraphs + list, version) == progress(list, version)
  claim told(paragraphs + list, version) == told(paragraphs, version)
  decreases paragraphs.size + list.size

  if list.size > 0 {
    paragraphs_then_list(paragraphs, list[..list.size - 1], version)
  } else if paragraphs.size > 0 {
    paragraphs_then_list(paragraphs[..paragraphs.size - 1], list, version)
  }
}

pub proof fn unindented(line: [u8]) {
  require line.size > 0 and line[0] != ' '
  claim line.find_where(byte => byte != ' ') == 0
}
