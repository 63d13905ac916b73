// Repeat counts, as in "head*3", and the limit on what they may add.
import ./meaning { copies, is_good_word, stem }
import ./problems { ParseError, error_at }
import ./sizes { looks_like_minmax, parse_size }
import ./words { Word }

// A word without its count, and how many times it stands.
pub data Run { word: Word, count: Size } where count >= 1

pub spec fn Run.reads(self, word: Word) -> Bool {
  @word.text == stem(word)
    and @count == copies(word)
    and @word.line == word.line
    and @word.column == word.column
}

pub fn read_run(word: Word) -> Run fails ParseError {
  claim if succeeds { result.reads(word) }
  claim if is_good_word(word) { succeeds }

  (text, suffix) = word.text.cut('*')
  digits = suffix else return Run { word, count: 1 }
  if digits.parse_size_clamped(10) is some(count) and count >= 1 and not text.is_empty() {
    return Run { word: Word { ..word, text }, count }
  }

  // In "minmax(2*8px,1fr)", the star isn't meant to begin a count.
  if looks_like_minmax(text) and parse_size(text) is none {
    fail error_at(word, :bad_size(word.text))
  }

  fail error_at(word, :bad_count(word.text))
}

// Returns how many bytes one copy takes when it's written out, with a space after it.
pub fn Run.bytes_each(self) -> Size { @word.text.size + 1 }

// Returns the index of the run that holds an item, given how many each holds. Items count from 1.
pub fn find_run(counts: [Size], item: Int) -> Size? {
  claim if 1 <= item <= counts.sum() {
    result is some(index)
      and index < counts.size
      and counts[..index].sum() < item <= counts[..index].sum() + counts[index]
  }

  var left = item
  for index, count in counts {
    if left <= count { return index }
    left -= count
  }

  none
}

// A few bytes can ask for more cells than memory holds, so the counts in a text share a budget.
// It's in bytes and not in cells, since each copy of a long name takes time to compare.
pub type Budget { limit: Size, spent: Size = 0 } where spent <= limit

pub fn Budget.new(limit: Size) -> Budget { Budget { limit } }

// Pays for all but the first of a run's copies, each of which takes `bytes` to write out.
pub fn Budget.spend(edit self, run: Run, bytes: i128) fails ParseError {
  require bytes >= 0

  extra = run.count - 1
  if extra == 0 { return }
  if bytes > (@limit - @spent) / extra { fail error_at(run.word, :too_many_repeats(@limit)) }
  @spent += extra * Int(bytes)
}

// Pays for a run, and adds its copies to a list.
pub fn Budget.expand<T: Copy>(edit self, run: Run, item: T, edit items: List<T>) fails ParseError {
  from item

  @spend(run, run.bytes_each())
  items.grow_by(run.count, item)
}
