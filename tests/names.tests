// Which words are names, in a drawing, a change, a heading and a placement.
import gridareas { Layout, ParseError, parse }
import unicode
import ./helpers { change_refusal, page, parse_refusal }

// Whether this word, alone in a drawing, is an area's name.
fn is_drawn(name: Str) -> Bool {
  (parse(name).grid.areas.keys() catch _ { [] }) == [name]
}

// Whether a change can give this name to the layout's area `a`.
fn is_written(layout: Layout, name: Str) -> Bool {
  (layout.with_name(name, "a").grid.areas.keys() catch _ { [] }) == [name]
}

test "names may be in any script, and case matters" {
  names = parse("a A _1 front-end größe 图表 शीर्षक").grid.areas.keys()
  expect names == ["a", "A", "_1", "front-end", "größe", "图表", "शीर्षक"]
}

test "names that look alike, but are encoded differently, are two areas" {
  expect parse("caf\u{e9} cafe\u{301}").grid.areas.keys() == ["caf\u{e9}", "cafe\u{301}"]
}

test "a name has letters, digits, _ and -, and begins with a letter or _" {
  c = Char(u8(each(33..127)))
  is_letter = c is 'a'..='z' | 'A'..='Z' | '_'
  for (word, is_name) in [("{c}z", is_letter), ("a{c}z", is_letter or c is '0'..='9' | '-')] {
    expect (word, is_drawn(word)) == (word, is_name)
  }
}

// These are a letter, a digit, two combining marks, an enclosing one, two symbols, punctuation and
// a space.
test "outside ASCII, digits and combining marks may follow a name's first letter" {
  (c, may_begin, may_follow) = each(
    ('ß', true, true),
    ('٣', false, true),
    ('\u{301}', false, true),
    ('\u{93e}', false, true),
    ('\u{20dd}', false, false),
    ('│', false, false),
    ('€', false, false),
    ('，', false, false),
    ('\u{3000}', false, false),
  )

  for (word, is_name) in [("{c}z", may_begin), ("a{c}z", may_follow)] {
    expect (word, is_drawn(word)) == (word, is_name)
  }
}

test "a name can't have a joiner or a middle dot" {
  expect parse_refusal("a\u{200d}b")
    == `line 1, column 1: 'a\u{200d}b' isn't a name, a size or dots`
  expect parse("a·b") fails ParseError { line: 1, column: 1, problem: :bad_name("a·b") }
}

// Unicode has a few letters that show as nothing, and people paste them as blanks.
test "a blank letter isn't an area" {
  expect parse_refusal("a \u{3164} b")
    == `line 1, column 3: '\u{3164}' isn't a name, a size or dots`
}

test "a change refuses a name that has a blank letter" {
  expect parse("a b").with_name("x\u{ffa0}", "b") fails :bad_name("x\u{ffa0}")
}

test "other Korean letters make names" {
  expect parse("머리 본문").grid.areas.keys() == ["머리", "본문"]
}

// Unicode lists the characters that show as nothing, and calls them default ignorable.
test "a name may have any letter that can be seen, and no other" {
  layout = parse("a")
  for code in 0..0x110000 {
    c = Char.of(u32(code)) else continue
    if not unicode.is_letter(c) { continue }
    is_seen = not unicode.is_default_ignorable(c)
    for name in ["{c}", "x{c}"] {
      expect (name, is_drawn(name), is_written(layout, name)) == (name, is_seen, is_seen)
    }
  }
}

test "a change refuses min-content and max-content as names" {
  name = each("min-content", "max-content")
  layout = parse("a b\na:\nc")
  expect layout.with_name(name, "b") fails :bad_name(_)
  expect layout.with_name_inside("a", name, "c") fails :bad_name(_)
}

test "words that are only like those two are still names" {
  expect parse("min-content-box Max-content content").grid.areas.keys()
    == ["min-content-box", "Max-content", "content"]
}

expect parse("minmax b").grid.areas.keys() == ["minmax", "b"]

test "a change refuses a name that a drawing couldn't have, whatever the shape" {
  name = each("", "3d", "1fr", "a b", " a", "a*2", ".*2", "main.chart", "a:", "a#", "-a")
  expect change_refusal(page, name, each("side", "row 1, column 2"))
    == "'{name}' isn't a name, such as side, or a dot"
  expect change_refusal(page, "a\n", "side") == `'a\u{000a}' isn't a name, such as side, or a dot`
  expect change_refusal(page, "auto", "side") == "'auto' is a size, and can't be a name"
  expect change_refusal(page, "max-content", "side")
    == "'max-content' is a size in CSS, and can't be a name"
}

test "a heading or a placement that names a size finds no such area" {
  size = each("auto", "min-content", "max-content")
  expect parse_refusal("a\n{size}:\nb")
    == "line 2, column 1: there's no area '{size}' to hold this drawing"
  message = "{parse("a b").grid.place(size)}" catch e { "{e}" }
  expect message == "there's no area '{size}'"
}

// Unicode calls these letters and marks, but they show as nothing.
test "an area that isn't found has its invisible letters and marks spelled out" {
  (hidden, spelled) = each(
    ("\u{fe0f}", `\u{fe0f}`),
    ("\u{34f}", `\u{034f}`),
    ("\u{3164}", `\u{3164}`),
    ("\u{e0100}", `\u{e0100}`),
  )

  expect parse_refusal("main\nmain{hidden}:\na")
    == "line 2, column 1: there's no area 'main{spelled}' to hold this drawing"
  message = "{parse("main").grid.place("main{hidden}")}" catch e { "{e}" }
  expect message == "there's no area 'main{spelled}'"
}
