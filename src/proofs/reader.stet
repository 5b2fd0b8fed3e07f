part of reader

pub spec fn is_spaces(text: [u8]) -> Bool {
  every byte in text { byte == ' ' }
}

proof fn indent_is_found(indent: [u8], text: [u8]) {
  require is_spaces(indent), text.size > 0, text[0] != ' '
  claim (indent + text).find_where(byte => byte != ' ') == indent.size
  claim (indent + text)[indent.size..] == text
}

pub proof fn item_reads_back(indent: [u8], number: Size, words: [u8]) {
  require is_spaces(indent)

  spec digits = signed_decimal(number)
  claim kind_of(indent + digits + ". " + words)
    == :item(indent.size, number, digits.size + 2, words)
  claim not digits.has('\n')

  text = digits + ". " + words
  int_reads_back(number, 0)
  prove digits.size > 0 and every byte in digits { byte.is_digit() }
  indent_is_found(indent, text)
  cut_join(digits, '.', " " + words)
  prove kind_of(indent + text) == :item(indent.size, number, digits.size + 2, words)
}

pub proof fn heading_reads_back(indent: [u8], text: [u8]) {
  require is_spaces(indent), text.starts_with("- In ")
  claim kind_of(indent + text) == :heading(indent.size, bold_phrases(text), not text.ends_with(":"))

  indent_is_found(indent, text)
}
