// Every character that has this Unicode property.
pub fn characters(property: Str) -> List<Char> {
  ranges = unicode.property_ranges(property) else panic("Unicode has that property")
  var found = List<Char>()
  for range in ranges.chunks(2) {
    for code in range[0]..=range[1] {
      found.push(Char.of(u32(code)) else panic("it isn't a surrogate"))
    }
  }

  found
}

test "no space, control or ignorable character is visible, and none hides what's beside it" {
  for c in characters(each("White_Space", "Cc", "Default_Ignorable_Code_Point")) {
    expect not is_visible("{c} {c}") and is_visible("{c}!{c}")
  }
}

test is_visible {
  ""         => false
  "\u{2800}" => false
  "…"        => true
  "🎂"       => true
  "שלום"     => true
  "안녕"     => true
  "\u{2801}" => true
}
