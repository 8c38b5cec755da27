// What follows from the tests of a reading.
part of readings

// Two words of one group have names that match letter by letter, apart from rows that sound the
// same and the sets of ሀ and አ.
pub proof fn grouped_names_sound_alike(
  chars: [Char],
  affixes: Affixes,
  sound: [Char],
  one: Reading,
  other: Reading,
  at: Size,
) {
  require is_reading_of(chars, affixes, one, sound), is_reading_of(chars, affixes, other, sound)
  require at < one.name_end - one.name_start

  claim one.name_end - one.name_start == other.name_end - other.name_start
  claim match_in_a_name(name_letter(chars, one, at), name_letter(chars, other, at))

  sound_of_matches_the_rule(name_letter(chars, one, at), name_letter(chars, other, at))
}

// While suffixes are off, every reading counts, and its name is the rest of the word just as it's
// written. So no claim about groups or picks then makes an exception for a suffix.
pub proof fn no_suffix_counts_while_off(
  chars: [Char],
  affixes: Affixes,
  reading: Reading,
  sound: [Char],
) {
  require not affixes.uses_suffixes, is_reading_of(chars, affixes, reading, sound)

  claim is_counted_as(chars, affixes, reading, sound)
    and reading.name_end == reading.end
    and not reading.is_merged
  claim every at in 0..sound.size {
    name_letter(chars, reading, at) == chars[reading.name_start + at]
  }

  claim every at in 0..chars.size { not is_in_suffix(chars, affixes, reading.word(), at) }
}

proof fn last_reading_counts(
  chars: [Char],
  affixes: Affixes,
  candidates: [Reading],
  reading: Reading,
) {
  require is_candidate(chars, affixes, reading)
  require every other in candidates {
    is_candidate(chars, affixes, other) and other.word() == reading.word()
  }

  require every other: Reading {
    if is_candidate(chars, affixes, other) and other.word() == reading.word() {
      candidates.has(other)
    }
  }

  claim is_counted(chars, affixes, reading) == not is_repeated(chars, candidates, reading)

  sound = name_sound(chars, reading)
  prove every other in candidates {
    is_reading_of(chars, affixes, other, sound) == has_same_sound(chars, reading, other)
  }
}
