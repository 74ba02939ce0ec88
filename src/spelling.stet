// Telling whether two names are the same.
import unicode

// What a reader sees of a name, leaving out its capitals, extra spaces and invisible characters.
pub fn as_read(name: Str) -> Text {
  var visible = ""
  for character in name.chars {
    if character.is_space() {
      visible.push(' ')
    } else if not unicode.is_default_ignorable(character) {
      visible.push_char(character)
    }
  }

  unicode.name_key(visible.split(' ').list().filter(word => not word.is_empty()).join(" "))
}
