// Where a report's words begin and end.
import unicode

// A word is a run of letters in any script, with the marks and invisible joiners inside it. So a
// name isn't found in a longer word, whatever that's made of.
pub fn is_word_char(char: Char) -> Bool {
  match char {
    '\u{ad}' | '\u{200c}' | '\u{200d}' | '\u{2060}' => true
    else => unicode.is_letter(char)
      or unicode.category(char) is :nonspacing_mark | :spacing_mark | :enclosing_mark
  }
}

pub data Word { start: Size, end: Size }

pub fn is_whole_word(chars: [Char], start: Int, end: Int) -> Bool {
  0 <= start < end <= chars.size
    and (start == 0 or not is_word_char(chars[start - 1]))
    and (end == chars.size or not is_word_char(chars[end]))
    and every at in start..end { is_word_char(chars[at]) }
}

pub fn words_of(chars: [Char]) -> List<Word> {
  claim every word in result { is_whole_word(chars, word.start, word.end) }

  // No word is missed.
  claim every word: Word {
    if is_whole_word(chars, word.start, word.end) { result.has(word) }
  }

  var words = List<Word>(), start: Size = 0
  for at, char in chars {
    invariant start <= at and (start == 0 or not is_word_char(chars[start - 1]))
    invariant every inside in start..at { is_word_char(chars[inside]) }
    invariant every word: Word {
      if word.end < at and is_whole_word(chars, word.start, word.end) { words.has(word) }
    }

    if not is_word_char(char) {
      if start < at { words.push(Word { start, end: at }) }
      start = at + 1
    }
  }

  if start < chars.size { words.push(Word { start, end: chars.size }) }
  words
}
