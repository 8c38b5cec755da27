// Gives the occurrences of a name one spelling.
import ./affixes { Affixes }
import ./document { Document }
import ./groups { Letters, Occurrence, is_in_prefix, is_reading, prefix_end }
import ./letters { Letter, letter_of, with_consonant }
import ./sounds { sixth_form_carries_the_sound, sound_of }
import ./suffixes { is_in_suffix, suffix_start }

// The occurrences are checked against the report as it is now, so a stale list can't damage it.
pub fn harmonize(
  edit document: Document,
  affixes: Affixes,
  occurrences: [Occurrence],
  spelling: [Char],
) {
  require every found in occurrences {
    is_reading(document.chars, affixes, found, spelling.map(char => sound_of(char)))
  }

  require every i in 1..occurrences.size { occurrences[i - 1].end <= occurrences[i].start }

  claim document.chars.size == old document.chars.size

  // Each occurrence has the spelling, and keeps any listed prefix or suffix that its word has, even
  // if it was read as having none.
  claim every found in occurrences {
    every at in found.name_start..found.name_end {
      is_respelled(old document.chars, affixes, found, spelling, at, document.chars[at])
    }
  }

  claim every found in occurrences {
    every at in found.start..found.name_start { document.chars[at] == (old document.chars)[at] }
  }

  claim every found in occurrences {
    every at in found.name_end..found.end { document.chars[at] == (old document.chars)[at] }
  }

  // Nothing outside those names changes.
  claim every at in 0..document.chars.size {
    document.chars[at] == (old document.chars)[at]
      or any found in occurrences { found.name_start <= at < found.name_end }
  }

  // Read aloud, the report is the same as before.
  claim every at in 0..document.chars.size {
    sound_of(document.chars[at]) == sound_of((old document.chars)[at])
  }

  names = occurrences.map(found => respelled(document.chars, affixes, found, spelling))
  for index, found in occurrences {
    invariant every done in 0..index { occurrences[done].end <= occurrences[index - 1].end }
    invariant every done in 0..index {
      every at in occurrences[done].name_start..occurrences[done].name_end {
        document.chars[at] == names[done][at - occurrences[done].name_start]
      }
    }

    if document.chars[found.name_start..found.name_end] != names[index] {
      document.splice(found.name_start, found.name_end, names[index])
    }
  }

  prove every found in occurrences {
    every at in found.name_start..found.name_end {
      sound_of(document.chars[at]) == sound_of((old document.chars)[at])
    }
  } by {
    respelling_keeps_the_sound(old document.chars, affixes, found, spelling, at, document.chars[at])
  }
}

proof fn respelling_keeps_the_sound(
  chars: [Char],
  affixes: Affixes,
  found: Occurrence,
  spelling: [Char],
  at: Size,
  now: Char,
) {
  require is_reading(chars, affixes, found, spelling.map(char => sound_of(char)))
  require found.name_start <= at < found.name_end
  require is_respelled(chars, affixes, found, spelling, at, now)

  claim sound_of(now) == sound_of(chars[at])

  sixth_form_carries_the_sound(chars[at], spelling[at - found.name_start], now)
}

// A pick turns the letter at `at`, which is in this occurrence's name, into `now`.
pub spec fn is_respelled(
  chars: [Char],
  affixes: Affixes,
  found: Occurrence,
  spelling: [Char],
  at: Int,
  now: Char,
) -> Bool {
  was = chars.get(at) else return false
  picked = spelling.get(at - found.name_start) else return false
  if is_in_prefix(chars, affixes, found, at) or is_in_suffix(chars, affixes, found.word(), at) {
    now == was
  } else if found.is_merged and at == found.name_end - 1 {
    letter_of(now) is some(Letter { consonant, vowel })
      and letter_of(picked)?.consonant == some(consonant)
      and letter_of(was)?.vowel == some(vowel)
  } else {
    now == picked
  }
}

// What an occurrence's name becomes. ስለሐረር and ሥለሀረር match only as whole words, but the first one's
// ስለ may be a prefix all the same, so it stays. So does what may be a suffix.
pub fn respelled(chars: [Char], affixes: Affixes, found: Occurrence, spelling: [Char]) -> Letters {
  require found.start <= found.name_start
    and found.name_start + spelling.size == found.name_end <= found.end <= chars.size

  claim result.size == spelling.size
  claim every at in found.name_start..found.name_end {
    is_respelled(chars, affixes, found, spelling, at, result[at - found.name_start])
  }

  (from, to) = (prefix_end(chars, affixes, found), suffix_start(chars, affixes, found.word()))
  List.filled_by(spelling.size, index => {
    at = found.name_start + index
    if from <= at < to { picked_letter(chars, found, spelling, at) } else { chars[at] }
  })
}

// How the spelling writes the letter at `at`. A suffix that has merged with it keeps its vowel.
fn picked_letter(chars: [Char], found: Occurrence, spelling: [Char], at: Size) -> Char {
  picked = spelling[at - found.name_start]
  if not (found.is_merged and at == found.name_end - 1) { return picked }
  letter = letter_of(picked) else panic("it sounds like a letter of the chart")
  with_consonant(chars[at], letter.consonant) else panic("every row has the vowels that merge")
}

// Whether a listed prefix keeps this word from getting all of the spelling.
pub fn is_held_by_prefix(
  chars: [Char],
  affixes: Affixes,
  found: Occurrence,
  spelling: [Char],
) -> Bool {
  any at in found.name_start..min(prefix_end(chars, affixes, found), found.name_end) {
    chars[at] != picked_letter(chars, found, spelling, at)
  }
}

pub fn is_held_by_suffix(
  chars: [Char],
  affixes: Affixes,
  found: Occurrence,
  spelling: [Char],
) -> Bool {
  any at in max(suffix_start(chars, affixes, found.word()), found.name_start)..found.name_end {
    chars[at] != picked_letter(chars, found, spelling, at)
  }
}
