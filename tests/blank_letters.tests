// Unicode has a few letters that show as nothing, and people paste them as blanks.
import gridareas { parse }
import ./helpers { refusal }

test "a blank letter isn't an area" {
  expect refusal("a \u{3164} b") == `line 1, column 3: '\u{3164}' isn't a name, a size or dots`
}

test "a change refuses a name that has one" {
  expect parse("a b").with_name("x\u{ffa0}", "b") fails :bad_name("x\u{ffa0}")
}

test "other Korean letters make names" {
  expect parse("머리 본문").grid.areas.keys() == ["머리", "본문"]
}
