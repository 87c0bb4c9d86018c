// Comparing the names that people type.
import unicode

// Names have the same key if they only differ in capitals, in the kind of space, apostrophe or dash
// that a keyboard gave, or in what a page doesn't show, such as a second space.
pub fn reading_key(name: Str) -> Text {
  var plain = ""
  for character in name.chars {
    if unicode.is_default_ignorable(character) { continue }
    plain.push_char(match character {
      '‘' | '’' | 'ʼ' | '´' | '`' => '\''
      '\u{2010}'..='\u{2015}' => '-'
      else => character
    })
  }

  unicode.name_key(unicode.words(plain).join(" "))
}
