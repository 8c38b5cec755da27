// The readings of a word: how it can be divided into a prefix, a name and a suffix.
//
// A word that begins like a prefix has two. ከሚሴ is a town, and could also be "from ሚሴ". So does one
// that ends like a suffix. The claims use five tests, each of which adds to an earlier one:
//
//   is_reading      a whole word, divided at a listed prefix and suffix or at none
//   is_reading_of   is_reading, and the name has a given sound
//   is_counted_as   is_reading_of, and no longer prefix gives the word a name with that sound
//   is_candidate    is_reading, and the name has two letters or more
//   is_counted      is_candidate, and is_counted_as the sound of its own name
part proofs/readings

import ./affixes { Affixes }
import ./letters { Letters, sixth_form }
import ./prefixes { min_name_size }
import ./sounds { match_in_a_name, sound_of, sound_of_matches_the_rule }
import ./suffixes { Ending, endings, has_suffix, is_in_suffix, min_letters_before_suffix }
import ./words { Word, is_whole_word, letter_count }

// A word, read as a prefix from `start` to `name_start`, a name from there to `name_end`, and a
// suffix from there to `end`. A suffix that has merged also has the vowel of the name's last
// letter.
pub data Reading { start: Size, name_start: Size, name_end: Size, end: Size, is_merged: Bool }

pub fn Reading.word(self) -> Word { Word { start: @start, end: @end } }

fn Reading.ending(self) -> Ending { Ending { name_end: @name_end, is_merged: @is_merged } }

pub fn Reading.has_no_suffix(self) -> Bool { @ending() == Ending { name_end: @end } }

fn is_reading(chars: [Char], affixes: Affixes, reading: Reading) -> Bool {
  is_whole_word(chars, reading.start, reading.end)
    and reading.start <= reading.name_start < reading.name_end <= reading.end
    and (reading.name_start == reading.start
      or affixes.prefixes.any(prefix => prefix == chars[reading.start..reading.name_start]))
    and (reading.has_no_suffix()
      or (letter_count(chars[reading.name_start..reading.name_end]) >= 3
        and has_suffix(chars, affixes, reading.word(), reading.ending())))
}

pub fn is_reading_of(chars: [Char], affixes: Affixes, reading: Reading, sound: [Char]) -> Bool {
  is_reading(chars, affixes, reading)
    and reading.name_start + sound.size == reading.name_end
    and every at in 0..sound.size { sound_of(name_letter(chars, reading, at)) == sound[at] }
}

// A word counts once at most for any name. It can have a name in two places if a prefix sounds like
// a suffix, as ሰሠሰሰ does when ሰ is both.
pub spec fn is_counted_as(
  chars: [Char],
  affixes: Affixes,
  reading: Reading,
  sound: [Char],
) -> Bool {
  is_reading_of(chars, affixes, reading, sound) and every other: Reading {
    if other.word() == reading.word() and is_reading_of(chars, affixes, other, sound) {
      other.name_start <= reading.name_start
    }
  }
}

spec fn is_candidate(chars: [Char], affixes: Affixes, reading: Reading) -> Bool {
  is_reading(chars, affixes, reading) and reading.name_end - reading.name_start >= 2
}

// These are the readings that are grouped.
pub spec fn is_counted(chars: [Char], affixes: Affixes, reading: Reading) -> Bool {
  is_candidate(chars, affixes, reading)
    and is_counted_as(chars, affixes, reading, name_sound(chars, reading))
}

// Returns the readings of the word that count, which is one for each name that it may have.
pub fn readings_of(chars: [Char], affixes: Affixes, word: Word) -> List<Reading> {
  require is_whole_word(chars, word.start, word.end)

  claim every reading in result {
    is_counted(chars, affixes, reading) and reading.word() == word
  }

  claim every reading: Reading {
    if is_counted(chars, affixes, reading) and reading.word() == word { result.has(reading) }
  }

  candidates = candidates_of(chars, affixes, word)
  if not affixes.uses_suffixes { return candidates }
  prove every reading in candidates {
    is_counted(chars, affixes, reading) == not is_repeated(chars, candidates, reading)
  } by {
    last_reading_counts(chars, affixes, candidates, reading)
  }

  candidates.filter(reading => not is_repeated(chars, candidates, reading))
}

// Returns the word's candidates, by the shorter prefix and then the shorter suffix.
fn candidates_of(chars: [Char], affixes: Affixes, word: Word) -> List<Reading> {
  require is_whole_word(chars, word.start, word.end)

  claim every reading in result {
    is_candidate(chars, affixes, reading) and reading.word() == word
  }

  claim every reading: Reading {
    if is_candidate(chars, affixes, reading) and reading.word() == word { result.has(reading) }
  }

  var candidates = List<Reading>()
  word_endings = endings(chars, affixes, word)
  longest = affixes.prefixes.map(prefix => prefix.size).max() else 0
  for name_start in word.start..=min(word.start + longest, word.end - min_name_size) {
    invariant every reading in candidates {
      is_candidate(chars, affixes, reading) and reading.word() == word
    }

    invariant every reading: Reading {
      if is_candidate(chars, affixes, reading)
          and reading.word() == word
          and reading.name_start < name_start {
        candidates.has(reading)
      }
    }

    if name_start > word.start
        and not affixes.prefixes.any(prefix => prefix == chars[word.start..name_start]) {
      continue
    }

    for done, Ending { name_end, is_merged } in word_endings {
      invariant every reading in candidates {
        is_candidate(chars, affixes, reading) and reading.word() == word
      }

      invariant every reading: Reading {
        if is_candidate(chars, affixes, reading)
            and reading.word() == word
            and (reading.name_start < name_start
              or reading.name_start == name_start and word_endings[..done].has(reading.ending())) {
          candidates.has(reading)
        }
      }

      if (name_end == word.end and not is_merged)
          or (name_start < name_end
            and letter_count(chars[name_start..name_end]) >= min_letters_before_suffix) {
        candidates.push(Reading {
          start: word.start,
          name_start,
          name_end,
          end: word.end,
          is_merged,
        })
      }
    }
  }

  candidates
}

// Whether the word has the same name again, after a longer prefix.
fn is_repeated(chars: [Char], candidates: [Reading], reading: Reading) -> Bool {
  proved require reading.name_start <= reading.name_end <= chars.size
  proved require every later in candidates { later.name_start <= later.name_end <= chars.size }

  claim never panics

  candidates.any(
    later => later.name_start > reading.name_start and has_same_sound(chars, reading, later)
  )
}

fn has_same_sound(chars: [Char], one: Reading, other: Reading) -> Bool {
  require one.name_start <= one.name_end <= chars.size
  require other.name_start <= other.name_end <= chars.size

  claim never panics

  size = one.name_end - one.name_start
  size == other.name_end - other.name_start and every at in 0..size {
    sound_of(name_letter(chars, one, at)) == sound_of(name_letter(chars, other, at))
  }
}

// A letter of the name, by its position there. One that a suffix has merged with is given in its
// sixth form.
pub fn name_letter(chars: [Char], reading: Reading, at: Size) -> Char {
  require reading.name_start + at < chars.size

  claim never panics

  char = chars[reading.name_start + at]
  if reading.is_merged and reading.name_start + at == reading.name_end - 1 {
    sixth_form(char)
  } else {
    char
  }
}

pub fn name_of(chars: [Char], reading: Reading) -> Letters {
  require reading.name_start <= reading.name_end <= chars.size

  claim never panics

  List.filled_by(reading.name_end - reading.name_start, at => name_letter(chars, reading, at))
}

pub fn name_sound(chars: [Char], reading: Reading) -> Letters {
  require reading.name_start <= reading.name_end <= chars.size

  claim never panics

  List.filled_by(
    reading.name_end - reading.name_start,
    at => sound_of(name_letter(chars, reading, at)),
  )
}

pub fn is_spelled(chars: [Char], reading: Reading, letters: [Char]) -> Bool {
  reading.name_start <= reading.name_end <= chars.size and name_of(chars, reading) == letters
}
