// Decides which spellings are of the same id, house or heading, and which characters read alike in
// a description. cautions.stet then compares descriptions more loosely, by their words.
import unicode

// Returns a key that's the same for names that read alike. A name that's pasted from a page may
// differ from a typed one in its apostrophes and dashes, and by characters that can't be seen.
pub fn key(name: Str) -> Text {
  unicode.name_key(normalize_spaces(normalize_characters(name)))
}

// Returns the characters that can be seen, with apostrophes and dashes as they'd be typed.
pub fn normalize_characters(text: Str) -> Text {
  var visible = ""
  for c in text.chars {
    if not unicode.is_default_ignorable(c) { visible.push_char(as_typed(c)) }
  }

  visible
}

fn as_typed(c: Char) -> Char {
  match c {
    '’' | '‘' | 'ʼ' | '´' | '`' | '\u{201b}' | '\u{2032}' | '\u{ff07}' => '\''
    '\u{2010}'..='\u{2015}' | '\u{2212}' | '\u{ff0d}' => '-'  // hyphens, dashes and the minus sign
    else => c
  }
}

// Returns the words that can be seen, with one space between them.
pub fn normalize_spaces(text: Str) -> Text {
  words = unicode.words(text)
  words.filter(word => word.chars.any(c => not unicode.is_default_ignorable(c))).join(" ")
}
