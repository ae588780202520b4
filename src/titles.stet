// Which titles count as the same. A photograph that's listed twice could be sold exclusively twice.
import unicode

// Two titles have the same key if they read the same, whatever their capitals, the spaces between
// their words, and the unseen marks that a paste can bring.
pub fn title_key(title: Str) -> Text {
  seen = unicode.split_where(title, is_unseen).join("")
  with_plain_i(unicode.name_key(unicode.words(seen).join(" ")))
}

// Unicode's own list leaves out the marks for an annotation or an image, which don't show either.
fn is_unseen(letter: Char) -> Bool {
  unicode.is_default_ignorable(letter) or letter is '\u{fff9}'..='\u{fffc}'
}

// Turkish pairs I with ı and İ with i, so all four count as one letter. In lower case, İ is an i
// with a separate dot, which may come after other accents.
fn with_plain_i(lowered: Str) -> Text {
  var plain = "", is_on_i = false
  for letter in unicode.nfd(lowered.replace("ı", "i")).chars {
    if unicode.mark_category(letter) is none { is_on_i = letter == 'i' }
    if not (is_on_i and letter == '\u{307}') { plain.push_char(letter) }
  }

  unicode.nfc(plain)
}
