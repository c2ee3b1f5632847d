// The code points in Unicode's first plane that can stand for `text` between two letters.
fn counted_as(text: Str) -> List<Int> {
  wanted = key("a{text}b")
  var found = List<Int>()
  for code in 0..0x10000 {
    if Char.of(u32(code)) is some(c) and key("a{c}b") == wanted { found.push(code) }
  }

  found
}

// Unicode defines U+1FEF and U+1FFD to be the same characters as U+0060 and U+00B4.
test "just these characters count as an apostrophe" {
  expect counted_as("'")
    == [0x27, 0x60, 0xb4, 0x2bb, 0x2bc, 0x1fef, 0x1ffd, 0x2018, 0x2019, 0x201b, 0x2032]
}

test "just these characters count as a hyphen" {
  expect counted_as("-") == [0x2d, 0x2010, 0x2011, 0x2012, 0x2013, 0x2014, 0x2212]
}

test "each control character is invisible, unless it's a space" {
  (spaces, invisible) = (counted_as(" "), counted_as(""))
  for code in 0..0xa0 {
    is_space = code is 0x09..=0x0d | 0x20 | 0x85
    is_control = code < 0x20 or code >= 0x7f
    expect (code, spaces.has(code), invisible.has(code))
      == (code, is_space, is_control and not is_space)
  }
}
