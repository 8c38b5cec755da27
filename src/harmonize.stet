// Gives the words of a name one spelling.
part proofs/harmonize

import ./affixes { Affixes }
import ./document { Document }
import ./letters { Letter, Letters, letter_of, with_consonant }
import ./prefixes { is_in_prefix, prefix_end }
import ./readings { Reading, is_reading_of }
import ./sounds { sixth_form_carries_the_sound, sound_of }
import ./suffixes { is_in_suffix, suffix_start }

// The readings are checked against the report as it is now, so a stale list can't damage it.
pub fn harmonize(edit document: Document, affixes: Affixes, readings: [Reading], spelling: [Char]) {
  require every reading in readings {
    is_reading_of(document.chars, affixes, reading, spelling.map(char => sound_of(char)))
  }

  require every i in 1..readings.size { readings[i - 1].end <= readings[i].start }

  claim document.chars.size == old document.chars.size

  // Each word has the spelling, and keeps any listed prefix or suffix that it has, even if it was
  // read as having none.
  claim every reading in readings {
    every at in reading.name_start..reading.name_end {
      is_respelled(old document.chars, affixes, reading, spelling, at, document.chars[at])
    }
  }

  claim every reading in readings {
    every at in reading.start..reading.name_start { document.chars[at] == (old document.chars)[at] }
  }

  claim every reading in readings {
    every at in reading.name_end..reading.end { document.chars[at] == (old document.chars)[at] }
  }

  // Nothing outside those names changes.
  claim every at in 0..document.chars.size {
    document.chars[at] == (old document.chars)[at]
      or any reading in readings { reading.name_start <= at < reading.name_end }
  }

  // Read aloud, the report is the same as before.
  claim every at in 0..document.chars.size {
    sound_of(document.chars[at]) == sound_of((old document.chars)[at])
  }

  names = readings.map(reading => respelled(document.chars, affixes, reading, spelling))
  for index, reading in readings {
    invariant every done in 0..index { readings[done].end <= readings[index - 1].end }
    invariant every done in 0..index {
      every at in readings[done].name_start..readings[done].name_end {
        document.chars[at] == names[done][at - readings[done].name_start]
      }
    }

    if document.chars[reading.name_start..reading.name_end] != names[index] {
      document.splice(reading.name_start, reading.name_end, names[index])
    }
  }

  prove every reading in readings {
    every at in reading.name_start..reading.name_end {
      sound_of(document.chars[at]) == sound_of((old document.chars)[at])
    }
  } by {
    respelling_keeps_the_sound(
      old document.chars,
      affixes,
      reading,
      spelling,
      at,
      document.chars[at],
    )
  }
}

// A pick turns the letter at `at`, which is in this reading's name, into `now`.
pub spec fn is_respelled(
  chars: [Char],
  affixes: Affixes,
  reading: Reading,
  spelling: [Char],
  at: Int,
  now: Char,
) -> Bool {
  was = chars.get(at) else return false
  picked = spelling.get(at - reading.name_start) else return false
  if is_in_prefix(chars, affixes, reading.word(), at)
      or is_in_suffix(chars, affixes, reading.word(), at) {
    now == was
  } else if reading.is_merged and at == reading.name_end - 1 {
    letter_of(now) is some(Letter { consonant, vowel })
      and letter_of(picked)?.consonant == some(consonant)
      and letter_of(was)?.vowel == some(vowel)
  } else {
    now == picked
  }
}

// What a reading's name becomes. ስለሐረር and ሥለሀረር match only as whole words, but the first one's
// ስለ may be a prefix all the same, so it stays. So does what may be a suffix.
pub fn respelled(chars: [Char], affixes: Affixes, reading: Reading, spelling: [Char]) -> Letters {
  require reading.start <= reading.name_start
    and reading.name_start + spelling.size == reading.name_end <= reading.end <= chars.size

  claim result.size == spelling.size
  claim every at in reading.name_start..reading.name_end {
    is_respelled(chars, affixes, reading, spelling, at, result[at - reading.name_start])
  }

  (from, to) =
    (prefix_end(chars, affixes, reading.word()), suffix_start(chars, affixes, reading.word()))
  List.filled_by(spelling.size, index => {
    at = reading.name_start + index
    if from <= at < to { picked_letter(chars, reading, spelling, at) } else { chars[at] }
  })
}

// How the spelling writes the letter at `at`. A suffix that has merged with it keeps its vowel.
fn picked_letter(chars: [Char], reading: Reading, spelling: [Char], at: Size) -> Char {
  picked = spelling[at - reading.name_start]
  if not (reading.is_merged and at == reading.name_end - 1) { return picked }
  letter = letter_of(picked) else panic("it sounds like a letter of the chart")
  with_consonant(chars[at], letter.consonant) else panic("every row has the vowels that merge")
}

// Whether a listed prefix keeps this word from getting all of the spelling.
pub fn is_held_by_prefix(
  chars: [Char],
  affixes: Affixes,
  reading: Reading,
  spelling: [Char],
) -> Bool {
  any at in reading.name_start..min(prefix_end(chars, affixes, reading.word()), reading.name_end) {
    chars[at] != picked_letter(chars, reading, spelling, at)
  }
}

pub fn is_held_by_suffix(
  chars: [Char],
  affixes: Affixes,
  reading: Reading,
  spelling: [Char],
) -> Bool {
  any at in max(
    suffix_start(chars, affixes, reading.word()),
    reading.name_start,
  )..reading.name_end {
    chars[at] != picked_letter(chars, reading, spelling, at)
  }
}
