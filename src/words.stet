// Where a report's words begin and end.
//
// A word is a run of letters in any script, with their marks and any invisible characters between
// them. So a name isn't found in a longer word, whatever that's made of. It starts at a letter and
// ends at something visible, so a name is still found beside a stray joiner or an emoji's marks.
import unicode

type Kind = letter | mark | invisible | gap

const zero_width_space = '\u{200b}'

fn kind_of(char: Char) -> Kind {
  if char == zero_width_space { return :gap }
  if unicode.is_default_ignorable(char) { return :invisible }
  if unicode.is_letter(char) { return :letter }
  if unicode.category(char) is :nonspacing_mark | :spacing_mark | :enclosing_mark { return :mark }
  :gap
}

pub fn is_letter(char: Char) -> Bool { kind_of(char) is :letter }

// Marks and invisible characters don't count.
pub fn letter_count(chars: [Char]) -> Size {
  claim result <= chars.size

  chars.count(char => kind_of(char) is :letter)
}

pub data Word { start: Size, end: Size }

pub fn is_whole_word(chars: [Char], start: Int, end: Int) -> Bool {
  0 <= start < end <= chars.size
    and kind_of(chars[start]) is :letter
    and kind_of(chars[end - 1]) is :letter | :mark
    and not goes_on_before(chars, start)
    and not goes_on_after(chars, end)
    and every at in start..end { kind_of(chars[at]) is not :gap }
}

fn goes_on_before(chars: [Char], start: Size) -> Bool {
  chars[..start].find_last_where(char => kind_of(char) is :letter | :gap) is some(at)
    and kind_of(chars[at]) is :letter
}

// Whether `char` would be the first letter of a word if it came after `before`.
pub fn begins_word(before: [Char], char: Char) -> Bool {
  is_letter(char) and not goes_on_before(before, before.size)
}

fn goes_on_after(chars: [Char], end: Size) -> Bool {
  chars[end..].find_where(char => kind_of(char) is not :invisible) is some(distance)
    and kind_of(chars[end + distance]) is not :gap
}

pub fn words_of(chars: [Char]) -> List<Word> {
  claim every word in result { is_whole_word(chars, word.start, word.end) }

  // No word is missed.
  claim every word: Word {
    if is_whole_word(chars, word.start, word.end) { result.has(word) }
  }

  // The word so far is from `start` to `end`, and is empty until it has a letter.
  var words = List<Word>(), start: Size = 0, end: Size = 0
  for at, char in chars {
    invariant start <= end <= at and not goes_on_before(chars, start)
    invariant if start < end {
      kind_of(chars[start]) is :letter and kind_of(chars[end - 1]) is :letter | :mark
    } else {
      start == at
    }

    invariant every inside in start..end { kind_of(chars[inside]) is not :gap }
    invariant every after in end..at { kind_of(chars[after]) is :invisible }
    invariant every word: Word {
      if word.start < start and is_whole_word(chars, word.start, word.end) { words.has(word) }
    }

    match kind_of(char) {
      :letter => end = at + 1
      :mark if start < end => end = at + 1
      :invisible if start < end => {}
      else => {
        if start < end { words.push(Word { start, end }) }
        (start, end) = (at + 1, at + 1)
      }
    }
  }

  if start < end { words.push(Word { start, end }) }
  words
}
