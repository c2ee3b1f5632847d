// Which names match. The runs of main with retyped names are in end_to_end/names.tests.
import ./inputs
import ./sample_sheets { example_households, example_kits, households_sheet }
import ./spreadsheet { Invalid }

// The code points in Unicode's first plane that can stand for `text` between two letters.
fn counted_as(text: Str) -> List<Int> {
  wanted = key("a{text}b")
  var found = List<Int>()
  for code in 0..0x10000 {
    if Char.of(u32(code)) is some(c) and key("a{c}b") == wanted { found.push(code) }
  }

  found
}

// Unicode defines U+1FEF and U+1FFD to be the same characters as U+0060 and U+00B4.
test "just these characters count as an apostrophe" {
  expect counted_as("'")
    == [0x27, 0x60, 0xb4, 0x2bb, 0x2bc, 0x1fef, 0x1ffd, 0x2018, 0x2019, 0x201b, 0x2032]
}

test "just these characters count as a hyphen" {
  expect counted_as("-") == [0x2d, 0x2010, 0x2011, 0x2012, 0x2013, 0x2014, 0x2212]
}

test "each control character is invisible, unless it's a space" {
  (spaces, invisible) = (counted_as(" "), counted_as(""))
  for code in 0..0xa0 {
    is_space = code is 0x09..=0x0d | 0x20 | 0x85
    is_control = code < 0x20 or code >= 0x7f
    expect (code, spaces.has(code), invisible.has(code))
      == (code, is_space, is_control and not is_space)
  }
}

// Ways to type a name that a reader would take for the same one.
pub table Space | typed: Str {
  plain         | " "
  double        | "  "
  tab           | "\t"
  new_line      | "\n"
  no_break      | "\u{a0}"
  wide          | "\u{3000}"
}

pub table Unseen  | typed: Str {
  nothing         | ""
  zero_width      | "\u{200b}"
  direction_mark  | "\u{200e}"
  end_of_embed    | "\u{202c}"
  soft_hyphen     | "\u{ad}"
  byte_order_mark | "\u{feff}"
  null            | "\u{0}"
  unit_separator  | "\u{1f}"
  delete          | "\u{7f}"
  high_control    | "\u{92}"
}

pub table Apostrophe | typed: Str {
  straight           | "'"
  opening            | "\u{2018}"
  closing            | "\u{2019}"
  letter             | "\u{2bc}"
  grave              | "`"
  acute              | "\u{b4}"
  turned_comma       | "\u{2bb}"
  reversed           | "\u{201b}"
  prime              | "\u{2032}"
}

pub table Hyphen | typed: Str {
  plain          | "-"
  true_hyphen    | "\u{2010}"
  no_break       | "\u{2011}"
  figure_dash    | "\u{2012}"
  en_dash        | "\u{2013}"
  em_dash        | "\u{2014}"
  minus          | "\u{2212}"
}

pub data Typing {
  space: Space,
  unseen: Unseen,
  apostrophe: Apostrophe,
  hyphen: Hyphen,
  is_padded: Bool,
  is_upper: Bool,
  splits_accents: Bool,
}

pub fn Typing.of(self, name: Str) -> Text {
  var spelled: Text = if @is_padded { " {name} " } else { name }
  if @is_upper { spelled = unicode.upper(spelled) }
  if @splits_accents { spelled = unicode.nfd(spelled) }
  marked = spelled.char_list().map(c => "{@unseen.typed}{c}").join("") + @unseen.typed
  marked.replace(" ", @space.typed).replace("'", @apostrophe.typed).replace("-", @hyphen.typed)
}

// Each differs from the first in one way that a reader would see.
pub const distinct_names: List<Text> = [
  "Zoé Ng'ang'a", "Zoe Ng'ang'a", "ZoéNg'ang'a", "Zoé Nganga", "Zoé Ng'ang'a 2", "Zoé-Ng'ang'a",
  "Zoé Ng-ang-a",
]

pub fn lamp_row(household: Str) -> Text { "\"{household}\",lamp,,5,daily,18-22,,,\n" }

// Two rows for each of those names, one typed in each way.
pub fn typed_twice(first: Typing, second: Typing) -> Text {
  rows = [first, second].flat_map(typing => distinct_names.map(name => lamp_row(typing.of(name))))
  households_sheet(rows.join(""))
}

test "households' names match just when they read the same" (first: Typing, second: Typing) {
  households = inputs.household_sheet(typed_twice(first, second)).value.households([])
  expect households.map(household => household.appliances.size) == distinct_names.map(_ => 2)
}

test "kits' names match just when they read the same" (first: Typing, second: Typing) {
  listed = example_kits + distinct_names.map(name => "\"{first.of(name)}\",1,1,1,1,1\n").join("")
  catalog = inputs.catalog(listed).value
  expect catalog.size == inputs.catalog(example_kits).value.size + distinct_names.size
  for name in distinct_names {
    quoting = households_sheet("Ada,lamp,,5,daily,18-22,,,,\"{second.of(name)}\"", ["quoted_kit"])
    quote = inputs.household_sheet(quoting).value.households(catalog)[0].quote
    expect quote?.name == unicode.trim(first.of(name))
  }

  repeat = "\"{second.of(distinct_names[0])}\",1,1,1,1,1\n"
  line = listed.count("\n") + 1
  expect inputs.catalog(listed + repeat) fails Invalid {
    message: "line {line}: kit: is listed twice",
  }
}

test "a name with nothing to see is blank" (typing: Typing) {
  expect inputs.household_sheet(example_households + lamp_row(typing.of(" "))) fails Invalid {
    message: "line 10: household: can't be blank",
  }
}
