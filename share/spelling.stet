// Comparing what people type, which comes out differently from each keyboard.
import unicode

// Puts one plain space between each two words, and none at the ends.
pub fn single_spaced(typed: Str) -> Text { unicode.words(typed).join(" ") }

// Two questions, or two names, are the same if their keys are. A key leaves out what can't be seen,
// capitals, the curl of a quotation mark, and a closing question mark or full stop.
pub fn key(typed: Str) -> Text {
  var plain = ""
  for char in typed.chars {
    if not unicode.is_default_ignorable(char) { plain.push_char(straightened(char)) }
  }

  (sentence, _) = unicode.split_suffix_where(plain, it => it is '?' | '.' or it.is_space())
  unicode.name_key(single_spaced(sentence))
}

table straightened(char: Char) -> Char {
  '‘' or '’' => '\''
  '“' or '”' => '"'
  else       => char
}
