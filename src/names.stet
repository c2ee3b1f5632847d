// How the names of households, kits and columns are compared.
import unicode

// Phones and word processors put these in place of a straight apostrophe.
const curled_apostrophes: List<Text> = ["\u{2018}", "\u{2019}", "\u{2bc}"]

// Names that read the same have the same key, and one with nothing to see has an empty key.
pub fn key(name: Str) -> Text {
  var visible = unicode.split_where(name, c => unicode.is_default_ignorable(c)).join("")
  for apostrophe in curled_apostrophes { visible = visible.replace(apostrophe, "'") }
  unicode.name_key(unicode.words(visible).join(" "))
}
