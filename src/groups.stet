// Gathers the words that are one name in different spellings.
//
// A word that begins like a prefix can be read in two ways. ከሚሴ is a town, and could also be "from
// ሚሴ". So can one that ends like a suffix. Every reading of every word is filed under the sound of
// its name, and a group is dropped if another has all of its words and shows how they differ.
part covering, proofs/groups

import ./affixes { Affixes }
import ./letters { Letters, sixth_form }
import ./prefixes { is_in_prefix, min_name_size, prefix_end }
import ./sounds { match_in_a_name, sound_of, sound_of_matches_the_rule }
import ./suffixes { Ending, endings, has_suffix, is_in_suffix, min_letters_before_suffix }
import ./words { Word, is_whole_word, letter_count, words_of }

// A word, read as a prefix from `start` to `name_start`, a name from there to `name_end`, and a
// suffix from there to `end`. A suffix that has merged also has the vowel of the name's last
// letter.
pub data Reading { start: Size, name_start: Size, name_end: Size, end: Size, is_merged: Bool }

pub fn Reading.word(self) -> Word { Word { start: @start, end: @end } }

fn Reading.ending(self) -> Ending { Ending { name_end: @name_end, is_merged: @is_merged } }

pub data Spelling { letters: Letters, count: Size }

// The readings are in the report's order, and the commonest spelling is first.
pub data Group { sound: Letters, readings: List<Reading>, spellings: List<Spelling> }

// It's a reading, and its name has this sound.
pub fn is_reading_of(chars: [Char], affixes: Affixes, reading: Reading, sound: [Char]) -> Bool {
  is_reading(chars, affixes, reading)
    and reading.name_start + sound.size == reading.name_end
    and every at in 0..sound.size { sound_of(name_letter(chars, reading, at)) == sound[at] }
}

// It's a whole word of the report: a listed prefix or none, a name, and a listed suffix or none.
fn is_reading(chars: [Char], affixes: Affixes, reading: Reading) -> Bool {
  is_whole_word(chars, reading.start, reading.end)
    and reading.start <= reading.name_start < reading.name_end <= reading.end
    and (reading.name_start == reading.start
      or affixes.prefixes.any(prefix => prefix == chars[reading.start..reading.name_start]))
    and (reading.ending() == Ending { name_end: reading.end }
      or (letter_count(chars[reading.name_start..reading.name_end]) >= 3
        and has_suffix(chars, affixes, reading.word(), reading.ending())))
}

// A letter of the name, by its position there. One that a suffix has merged with is given in its
// sixth form.
fn name_letter(chars: [Char], reading: Reading, at: Size) -> Char {
  require reading.name_start + at < chars.size

  claim never panics

  char = chars[reading.name_start + at]
  if reading.is_merged and reading.name_start + at == reading.name_end - 1 {
    sixth_form(char)
  } else {
    char
  }
}

// It's the one reading of its word that counts for the name with this sound. If the word has that
// name in two places, which takes a prefix that sounds like a suffix, the longer prefix wins.
spec fn is_counted_as(chars: [Char], affixes: Affixes, reading: Reading, sound: [Char]) -> Bool {
  is_reading_of(chars, affixes, reading, sound) and every other: Reading {
    if other.word() == reading.word() and is_reading_of(chars, affixes, other, sound) {
      other.name_start <= reading.name_start
    }
  }
}

// Returns the names that are spelled in more than one way, in the order that they first appear.
pub fn find_groups(chars: [Char], affixes: Affixes) -> List<Group> {
  claim every group in result {
    every reading in group.readings { is_counted_as(chars, affixes, reading, group.sound) }
  }

  // A group has every reading that counts for its name.
  claim every group in result {
    every reading: Reading {
      if is_counted_as(chars, affixes, reading, group.sound) { group.readings.has(reading) }
    }
  }

  claim every group in result {
    group.spellings.size >= 2 and lists_spellings(chars, group.readings, group.spellings)
  }

  claim every group in result { group.sound.size >= 2 }

  // A name has one group at most.
  claim result.all_distinct(group => group.sound)

  // No two words that spell a name differently are missed.
  claim every clash: Clash {
    if is_clash(chars, affixes, clash) {
      is_grouped(chars, affixes, result, clash.one.start, clash.other.start)
    }
  }

  by_sound = file_by_sound(chars, affixes)
  var groups = List<Group>()
  for sound, readings in by_sound {
    invariant every done, filed in by_sound {
      _rest.has(done)
        or has_one_spelling(chars, filed)
        or has_rival(chars, affixes, by_sound, filed)
        or any group in groups { group.readings == filed }
    }

    invariant groups.all_distinct(group => group.sound)
    invariant every group in groups { not _rest.has(group.sound) }

    // Most readings match no other, and counting their one spelling would be slow.
    if readings.size == 1 { continue }
    spellings = count_spellings(chars, readings)
    if spellings.size > 1 and not is_covered(chars, affixes, by_sound, readings) {
      groups.push(Group { sound, readings, spellings })
    }
  }

  prove every clash: Clash {
    if is_clash(chars, affixes, clash) {
      is_grouped(chars, affixes, groups, clash.one.start, clash.other.start)
    }
  } by {
    prove name_sound(chars, clash.one) == clash.sound
      and name_sound(chars, clash.other) == clash.sound
    clash_is_grouped(chars, affixes, by_sound, groups, clash)
  }

  groups
}

data Clash { one: Reading, other: Reading, sound: Letters, at: Size }

// Two words have a name with this sound, and differ in its letter at `at`. That doesn't count if
// the letter is in a listed prefix of both, as when ስለ and ሥለ are both listed.
spec fn is_clash(chars: [Char], affixes: Affixes, clash: Clash) -> Bool {
  Clash { one, other, sound, at } = clash
  is_counted_as(chars, affixes, one, sound)
    and is_counted_as(chars, affixes, other, sound)
    and sound.size >= 2
    and differ_at(chars, one, other, at)
    and not (is_in_prefix(chars, affixes, one.word(), one.name_start + at)
      and is_in_prefix(chars, affixes, other.word(), other.name_start + at))
}

spec fn differ_at(chars: [Char], one: Reading, other: Reading, at: Size) -> Bool {
  one.name_start + at < one.name_end <= chars.size
    and other.name_start + at < other.name_end <= chars.size
    and name_letter(chars, one, at) != name_letter(chars, other, at)
}

spec fn is_grouped(
  chars: [Char],
  affixes: Affixes,
  groups: [Group],
  one: Size,
  other: Size,
) -> Bool {
  any group in groups { tells_apart(chars, affixes, group.readings, one, other) }
}

// These readings have the words that start at both positions, and spell them differently.
spec fn tells_apart(
  chars: [Char],
  affixes: Affixes,
  readings: [Reading],
  one_start: Size,
  other_start: Size,
) -> Bool {
  opaque
  any one in readings {
    any other in readings {
      one.start == one_start
        and other.start == other_start
        and differ_among(chars, affixes, readings, one, other)
    }
  }
}

// The two names differ in a letter that isn't in a listed prefix of every one of the readings.
spec fn differ_among(
  chars: [Char],
  affixes: Affixes,
  readings: [Reading],
  one: Reading,
  other: Reading,
) -> Bool {
  opaque
  any at in 0..chars.size {
    differ_at(chars, one, other, at) and not is_in_every_prefix(chars, affixes, readings, at)
  }
}

spec fn is_in_every_prefix(chars: [Char], affixes: Affixes, readings: [Reading], at: Int) -> Bool {
  every reading in readings {
    is_in_prefix(chars, affixes, reading.word(), reading.name_start + at)
  }
}

// While suffixes are off, every reading counts, and its name is the rest of the word just
// as it's written. So no claim about groups or picks then makes an exception for a suffix.
pub proof fn no_suffix_counts_while_off(
  chars: [Char],
  affixes: Affixes,
  reading: Reading,
  sound: [Char],
) {
  require not affixes.uses_suffixes, is_reading_of(chars, affixes, reading, sound)

  claim is_counted_as(chars, affixes, reading, sound)
    and reading.name_end == reading.end
    and not reading.is_merged
  claim every at in 0..sound.size {
    name_letter(chars, reading, at) == chars[reading.name_start + at]
  }

  claim every at in 0..chars.size { not is_in_suffix(chars, affixes, reading.word(), at) }
}

// So two words of one group have names that match letter by letter, apart from rows that sound the
// same and the sets of ሀ and አ.
pub proof fn grouped_names_sound_alike(
  chars: [Char],
  affixes: Affixes,
  sound: [Char],
  one: Reading,
  other: Reading,
  at: Size,
) {
  require is_reading_of(chars, affixes, one, sound), is_reading_of(chars, affixes, other, sound)
  require at < one.name_end - one.name_start

  claim one.name_end - one.name_start == other.name_end - other.name_start
  claim match_in_a_name(name_letter(chars, one, at), name_letter(chars, other, at))

  sound_of_matches_the_rule(name_letter(chars, one, at), name_letter(chars, other, at))
}

// A word of the group can be read as a name with these letters. Turning suffixes on only adds
// readings, so this covers both settings.
pub spec fn has_reading(chars: [Char], affixes: Affixes, group: Group, letters: [Char]) -> Bool {
  any reading in group.readings {
    any other: Reading {
      other.word() == reading.word()
        and is_counted(chars, affixes.with_suffixes(), other)
        and is_spelled(chars, other, letters)
    }
  }
}

// Returns how the group's words are spelled in every reading, with suffixes on or off.
pub fn spellings_in_every_reading(chars: [Char], affixes: Affixes, group: Group) -> Set<Letters> {
  claim every letters: Letters {
    result.has(letters) == has_reading(chars, affixes, group, letters)
  }

  with_suffixes = affixes.with_suffixes()
  var spellings = Set<Letters>()
  for reading in group.readings {
    for other in readings_of(chars, with_suffixes, reading.word()) {
      spellings.add(name_of(chars, other))
    }
  }

  spellings
}

// Whether the name is spelled in several ways by the words in which it has no suffix.
pub fn differs_without_suffixes(chars: [Char], group: Group) -> Bool {
  claim never panics

  group.spellings.all(spelling => {
    group.readings.any(reading => {
      reading.ending() == Ending { name_end: reading.end }
        and not is_spelled(chars, reading, spelling.letters)
    })
  })
}

pub proof fn spelling_has_its_groups_sound(
  chars: [Char],
  affixes: Affixes,
  group: Group,
  spelling: Spelling,
) {
  require find_groups(chars, affixes).has(group), group.spellings.has(spelling)

  claim spelling.letters.map(char => sound_of(char)) == group.sound

  prove any reading in group.readings { is_spelled(chars, reading, spelling.letters) }
}

type BySound = Map<Letters, List<Reading>>

fn file_by_sound(chars: [Char], affixes: Affixes) -> BySound {
  claim has_only_counted(chars, affixes, result)
  claim every reading: Reading {
    if is_counted(chars, affixes, reading) { is_filed(chars, result, reading) }
  }

  var by_sound = BySound()
  words = words_of(chars)
  for words_done, word in words {
    invariant has_only_counted(chars, affixes, by_sound)
    invariant every filed: Reading {
      if is_counted(chars, affixes, filed)
          and words[..words_done].has(Word { start: filed.start, end: filed.end }) {
        is_filed(chars, by_sound, filed)
      }
    }

    spec earlier = by_sound
    readings = readings_of(chars, affixes, word)
    for readings_done, reading in readings {
      invariant has_only_counted(chars, affixes, by_sound)
      invariant every filed: Reading {
        if is_filed(chars, earlier, filed) { is_filed(chars, by_sound, filed) }
      }

      invariant every filed in readings[..readings_done] { is_filed(chars, by_sound, filed) }

      by_sound.get_or_insert(name_sound(chars, reading), []).push(reading)
    }
  }

  by_sound
}

spec fn has_only_counted(chars: [Char], affixes: Affixes, by_sound: BySound) -> Bool {
  every sound, readings in by_sound {
    sound.size >= 2 and every reading in readings { is_counted_as(chars, affixes, reading, sound) }
  }
}

// It's a reading whose name is long enough to be grouped.
spec fn is_candidate(chars: [Char], affixes: Affixes, reading: Reading) -> Bool {
  is_reading(chars, affixes, reading) and reading.name_end - reading.name_start >= 2
}

// It's a candidate, and counts for its own name. These are the readings that are grouped.
spec fn is_counted(chars: [Char], affixes: Affixes, reading: Reading) -> Bool {
  is_candidate(chars, affixes, reading)
    and is_counted_as(chars, affixes, reading, name_sound(chars, reading))
}

spec fn is_filed(chars: [Char], by_sound: BySound, reading: Reading) -> Bool {
  reading.name_start <= reading.name_end <= chars.size
    and by_sound.get(name_sound(chars, reading)) is some(readings)
    and readings.has(reading)
}

// Returns the readings of the word that count, which is one for each name that it may have.
fn readings_of(chars: [Char], affixes: Affixes, word: Word) -> List<Reading> {
  require is_whole_word(chars, word.start, word.end)

  claim every reading in result {
    is_counted(chars, affixes, reading) and reading.word() == word
  }

  claim every reading: Reading {
    if is_counted(chars, affixes, reading) and reading.word() == word { result.has(reading) }
  }

  candidates = candidates_of(chars, affixes, word)
  if not affixes.uses_suffixes { return candidates }
  prove every reading in candidates {
    is_counted(chars, affixes, reading) == not is_repeated(chars, candidates, reading)
  } by {
    last_reading_counts(chars, affixes, candidates, reading)
  }

  candidates.filter(reading => not is_repeated(chars, candidates, reading))
}

// Whether the word has the same name again, after a longer prefix.
fn is_repeated(chars: [Char], candidates: [Reading], reading: Reading) -> Bool {
  proved require reading.name_start <= reading.name_end <= chars.size
  proved require every later in candidates { later.name_start <= later.name_end <= chars.size }

  claim never panics

  candidates.any(
    later => later.name_start > reading.name_start and has_same_sound(chars, reading, later)
  )
}

// Returns the word's candidates, by the shorter prefix and then the shorter suffix.
fn candidates_of(chars: [Char], affixes: Affixes, word: Word) -> List<Reading> {
  require is_whole_word(chars, word.start, word.end)

  claim every reading in result {
    is_candidate(chars, affixes, reading) and reading.word() == word
  }

  claim every reading: Reading {
    if is_candidate(chars, affixes, reading) and reading.word() == word { result.has(reading) }
  }

  var candidates = List<Reading>()
  word_endings = endings(chars, affixes, word)
  longest = affixes.prefixes.map(prefix => prefix.size).max() else 0
  for name_start in word.start..=min(word.start + longest, word.end - min_name_size) {
    invariant every reading in candidates {
      is_candidate(chars, affixes, reading) and reading.word() == word
    }

    invariant every reading: Reading {
      if is_candidate(chars, affixes, reading)
          and reading.word() == word
          and reading.name_start < name_start {
        candidates.has(reading)
      }
    }

    if name_start > word.start
        and not affixes.prefixes.any(prefix => prefix == chars[word.start..name_start]) {
      continue
    }

    for done, Ending { name_end, is_merged } in word_endings {
      invariant every reading in candidates {
        is_candidate(chars, affixes, reading) and reading.word() == word
      }

      invariant every reading: Reading {
        if is_candidate(chars, affixes, reading)
            and reading.word() == word
            and (reading.name_start < name_start
              or reading.name_start == name_start and word_endings[..done].has(reading.ending())) {
          candidates.has(reading)
        }
      }

      if (name_end == word.end and not is_merged)
          or (name_start < name_end
            and letter_count(chars[name_start..name_end]) >= min_letters_before_suffix) {
        candidates.push(Reading {
          start: word.start,
          name_start,
          name_end,
          end: word.end,
          is_merged,
        })
      }
    }
  }

  candidates
}

fn has_same_sound(chars: [Char], one: Reading, other: Reading) -> Bool {
  require one.name_start <= one.name_end <= chars.size
  require other.name_start <= other.name_end <= chars.size

  claim never panics

  size = one.name_end - one.name_start
  size == other.name_end - other.name_start and every at in 0..size {
    sound_of(name_letter(chars, one, at)) == sound_of(name_letter(chars, other, at))
  }
}

fn name_of(chars: [Char], reading: Reading) -> Letters {
  require reading.name_start <= reading.name_end <= chars.size

  claim never panics

  List.filled_by(reading.name_end - reading.name_start, at => name_letter(chars, reading, at))
}

fn name_sound(chars: [Char], reading: Reading) -> Letters {
  require reading.name_start <= reading.name_end <= chars.size

  claim never panics

  List.filled_by(
    reading.name_end - reading.name_start,
    at => sound_of(name_letter(chars, reading, at)),
  )
}

pub fn is_spelled(chars: [Char], reading: Reading, letters: [Char]) -> Bool {
  reading.name_start <= reading.name_end <= chars.size and name_of(chars, reading) == letters
}

// These are just the spellings that are used, each once and with its count, the commonest first.
spec fn lists_spellings(chars: [Char], readings: [Reading], spellings: [Spelling]) -> Bool {
  (every reading in readings {
    any spelling in spellings { is_spelled(chars, reading, spelling.letters) }
  })
    and (every spelling in spellings {
      spelling.count > 0
        and spelling.count
          == readings.count(reading => is_spelled(chars, reading, spelling.letters))
    })
    and every later in 0..spellings.size {
      every earlier in 0..later {
        spellings[earlier].letters != spellings[later].letters
          and spellings[earlier].count >= spellings[later].count
      }
    }
}

fn count_spellings(chars: [Char], readings: [Reading]) -> List<Spelling> {
  claim lists_spellings(chars, readings, result)

  var counts = Map<Letters, Int>()
  for done, reading in readings {
    invariant every _, count in counts { 0 < count <= done }
    invariant every letters: Letters {
      (counts.get(letters) else 0)
        == readings[..done].count(seen => is_spelled(chars, seen, letters))
    }

    invariant every seen in readings[..done] {
      seen.name_start <= seen.name_end <= chars.size and counts.has(name_of(chars, seen))
    }

    counts.increment(name_of(chars, reading))
  }

  counts.map((letters, count) => Spelling { letters, count }).sorted_by(spelling => -spelling.count)
}
