// How the names of households, kits and columns are compared.
import unicode

// Names that read the same have the same key, and one with nothing to see has an empty key.
pub fn key(name: Str) -> Text {
  visible = unicode.split_where(name, c => is_invisible(c)).join("")

  // Look-alikes are replaced last, since name_key turns some other characters into them.
  var plain = ""
  for c in unicode.name_key(unicode.words(visible).join(" ")).chars {
    plain.push_char(counts_as(c))
  }

  plain
}

fn is_invisible(c: Char) -> Bool {
  unicode.is_default_ignorable(c) or (unicode.category(c) == :control and not c.is_space())
}

// Phones, word processors and other alphabets put these in place of an apostrophe or a hyphen.
fn counts_as(c: Char) -> Char {
  match c {
    '`' | '\u{b4}' | '\u{2bb}' | '\u{2bc}' | '\u{2018}' | '\u{2019}' | '\u{201b}' | '\u{2032}' =>
      '\''
    '\u{2010}'..='\u{2014}' | '\u{2212}' => '-'
    else => c
  }
}
