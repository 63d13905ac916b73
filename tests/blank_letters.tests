// Unicode has a few letters that show as nothing, and people paste them as blanks.
import gridareas { Layout, parse }
import unicode
import ./helpers { parse_refusal }

test "a blank letter isn't an area" {
  expect parse_refusal("a \u{3164} b")
    == `line 1, column 3: '\u{3164}' isn't a name, a size or dots`
}

test "a change refuses a name that has one" {
  expect parse("a b").with_name("x\u{ffa0}", "b") fails :bad_name("x\u{ffa0}")
}

test "other Korean letters make names" {
  expect parse("머리 본문").grid.areas.keys() == ["머리", "본문"]
}

fn is_drawn(name: Str) -> Bool {
  (parse(name).grid.areas.keys() catch _ { [] }) == [name]
}

fn is_written(layout: Layout, name: Str) -> Bool {
  (layout.with_name(name, "a").grid.areas.keys() catch _ { [] }) == [name]
}

// Unicode lists the characters that show as nothing, and calls them default ignorable.
test "a name may have any letter that can be seen, and no other" {
  layout = parse("a")
  for code in 0..0x110000 {
    c = Char.of(u32(code)) else continue
    if not unicode.is_letter(c) { continue }
    is_seen = not unicode.is_default_ignorable(c)
    for name in ["{c}", "x{c}"] {
      expect (name, is_drawn(name), is_written(layout, name)) == (name, is_seen, is_seen)
    }
  }
}
