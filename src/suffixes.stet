// The ways that a word can end in a listed suffix.
//
// A suffix that begins with ኡ or ኦ merges with the name: ሐይቆች is ሐይቅ with ኦች. Its ቆ has the name's
// last consonant, and the suffix's vowel.
import ./affixes { Affixes }
import ./letters { Vowel, letter_of }
import ./words { Word, letter_count }

// After a shorter name it would gather different words, such as ዓለም and አለ.
pub const min_letters_before_suffix = 3

// Where a word's name ends, and whether the vowel of the name's last letter is the suffix's.
pub data Ending { name_end: Size, is_merged: Bool = false }

table merging_vowel(first_letter: Char?) -> Vowel? {
  some('ኡ') => :u
  some('ኦ') => :o
  else      => none
}

// Returns none unless the word ends in this suffix, with enough letters before it.
fn ending_in(chars: [Char], word: Word, suffix: [Char]) -> Ending? {
  require word.end <= chars.size

  claim every ending: Ending {
    (result == some(ending)) == ends_in(chars, word, suffix, ending)
  }

  vowel = merging_vowel(suffix.first())
  rest = if vowel is none { suffix } else { suffix[1..] }
  name_end = word.end - rest.size
  if name_end < word.start or chars[name_end..word.end] != rest { return none }

  if letter_count(chars[word.start..name_end]) < min_letters_before_suffix { return none }
  if vowel is not none and letter_of(chars[name_end - 1])?.vowel != vowel { return none }
  Ending { name_end, is_merged: vowel is not none }
}

// The rule for a suffix, in the officer's words. It shares nothing with `ending_in`.
spec fn ends_in(chars: [Char], word: Word, suffix: [Char], ending: Ending) -> Bool {
  word.start <= ending.name_end <= word.end <= chars.size
    and letter_count(chars[word.start..ending.name_end]) >= 3
    and if suffix.size > 0 and suffix[0] is 'ኡ' | 'ኦ' {
      ending.is_merged
        and chars[ending.name_end..word.end] == suffix[1..]
        and letter_of(chars[ending.name_end - 1]) is some(last)
        and if suffix[0] == 'ኡ' { last.vowel is :u } else { last.vowel is :o }
    } else {
      not ending.is_merged and chars[ending.name_end..word.end] == suffix
    }
}

// Suffixes are on, and a listed one gives the word this ending.
pub fn has_suffix(chars: [Char], affixes: Affixes, word: Word, ending: Ending) -> Bool {
  claim result
    == (affixes.uses_suffixes
      and any suffix in affixes.suffixes { ends_in(chars, word, suffix, ending) })

  affixes.uses_suffixes
    and word.end <= chars.size
    and affixes.suffixes.any(suffix => ending_in(chars, word, suffix) == some(ending))
}

// Returns each way to read the end of a word, from the one with no suffix to the one whose suffix
// takes most.
pub fn endings(chars: [Char], affixes: Affixes, word: Word) -> List<Ending> {
  require word.end <= chars.size

  claim every ending: Ending {
    result.has(ending)
      == (ending == Ending { name_end: word.end } or has_suffix(chars, affixes, word, ending))
  }

  var found: List<Ending> = [Ending { name_end: word.end }]
  if not affixes.uses_suffixes { return found }
  for suffix in affixes.suffixes {
    if ending_in(chars, word, suffix) is some(ending) { found.push_unique(ending) }
  }

  found.sort_by(ending => (-ending.name_end, ending.is_merged))
  found
}

// The word ends in a listed suffix that has the whole letter at `at`.
pub spec fn is_in_suffix(chars: [Char], affixes: Affixes, word: Word, at: Int) -> Bool {
  any ending: Ending {
    has_suffix(chars, affixes, word, ending) and ending.name_end <= at < word.end
  }
}

// Where the whole letters of the word's longest listed suffix start, or else where the word ends.
pub fn suffix_start(chars: [Char], affixes: Affixes, word: Word) -> Size {
  claim every at in word.start..word.end {
    is_in_suffix(chars, affixes, word, at) == (at >= result)
  }

  endings(chars, affixes, word).map(ending => ending.name_end).min()
    else panic("any word can be read with no suffix")
}
