// Gathers the words that are one name in different spellings.
//
// A word that begins like a prefix can be read in two ways. ከሚሴ is a town, and could also be "from
// ሚሴ". So can one that ends like a suffix. Every reading of every word is filed under the sound of
// its name, and a group is dropped if another has all of its words and shows how they differ.
part proofs/groups

import ./affixes { Affixes }
import ./letters { with_vowel }
import ./sounds { match_in_a_name, sound_of, sound_of_matches_the_rule }
import ./suffixes { Ending, endings, has_suffix, min_size_before_suffix }
import ./words { Word, is_whole_word, words_of }

// A lone letter is an initial or the label of a list's item, as in ሀ, ለ, ሐ, and not a name.
pub const min_name_size = 2

pub type Letters = List<Char>

// A word, read as a prefix from `start` to `name_start`, a name from there to `name_end`, and a
// suffix from there to `end`. A suffix that has merged also has the vowel of the name's last
// letter.
pub data Occurrence { start: Size, name_start: Size, name_end: Size, end: Size, is_merged: Bool }

pub fn Occurrence.word(self) -> Word { Word { start: @start, end: @end } }

fn Occurrence.ending(self) -> Ending { Ending { name_end: @name_end, is_merged: @is_merged } }

pub data Spelling { letters: Letters, count: Size }

// The occurrences are in the report's order, and the commonest spelling is first.
pub data Group { sound: Letters, occurrences: List<Occurrence>, spellings: List<Spelling> }

// The occurrence is a whole word of the report: a listed prefix or none, a name that has this
// sound, and a listed suffix or none.
pub fn is_reading(chars: [Char], affixes: Affixes, found: Occurrence, sound: [Char]) -> Bool {
  is_split(chars, affixes, found)
    and found.name_start + sound.size == found.name_end
    and every at in 0..sound.size { sound_of(name_letter(chars, found, at)) == sound[at] }
}

fn is_split(chars: [Char], affixes: Affixes, found: Occurrence) -> Bool {
  is_whole_word(chars, found.start, found.end)
    and found.start <= found.name_start < found.name_end <= found.end
    and (found.name_start == found.start
      or affixes.prefixes.any(prefix => prefix == chars[found.start..found.name_start]))
    and (found.ending() == Ending { name_end: found.end }
      or (found.name_start + 3 <= found.name_end
        and has_suffix(chars, affixes, found.word(), found.ending())))
}

// A letter of the name, by its position there. One that a suffix has merged with is given in its
// sixth form.
pub fn name_letter(chars: [Char], found: Occurrence, at: Size) -> Char {
  char = chars[found.name_start + at]
  if not (found.is_merged and found.name_start + at == found.name_end - 1) { return char }
  with_vowel(char, :silent) else panic("a suffix merges only with a letter of the chart")
}

// A word is one use of a name at most. If it has the name in two places, which takes a prefix that
// sounds like a suffix, the reading with the longer prefix counts.
spec fn is_use(chars: [Char], affixes: Affixes, found: Occurrence, sound: [Char]) -> Bool {
  is_reading(chars, affixes, found, sound) and every other: Occurrence {
    if other.word() == found.word() and is_reading(chars, affixes, other, sound) {
      other.name_start <= found.name_start
    }
  }
}

// Returns the names that are spelled in more than one way, in the order that they first appear.
pub fn find_groups(chars: [Char], affixes: Affixes) -> List<Group> {
  claim every group in result {
    every found in group.occurrences { is_reading(chars, affixes, found, group.sound) }
  }

  // A group has every use of its name.
  claim every group in result {
    every found: Occurrence {
      if is_use(chars, affixes, found, group.sound) { group.occurrences.has(found) }
    }
  }

  claim every group in result {
    group.spellings.size >= 2 and lists_spellings(chars, group.occurrences, group.spellings)
  }

  // No two words that spell a name differently are missed.
  claim every clash: Clash {
    if is_clash(chars, affixes, clash) { is_grouped(result, clash.one.start, clash.other.start) }
  }

  by_sound = file_by_sound(chars, affixes)
  var groups = List<Group>()
  for sound, occurrences in by_sound {
    invariant every done, filed in by_sound {
      _rest.has(done)
        or has_one_spelling(chars, filed)
        or has_rival(by_sound, done.size, filed)
        or any group in groups { group.occurrences == filed }
    }

    // Most readings match no other, and counting their one spelling would be slow.
    if occurrences.size == 1 { continue }
    spellings = count_spellings(chars, occurrences)
    if spellings.size > 1 and not is_covered(chars, affixes, by_sound, occurrences) {
      groups.push(Group { sound, occurrences, spellings })
    }
  }

  prove every clash: Clash {
    if is_clash(chars, affixes, clash) { is_grouped(groups, clash.one.start, clash.other.start) }
  } by {
    prove name_sound(chars, clash.one) == clash.sound
      and name_sound(chars, clash.other) == clash.sound
    clash_is_grouped(chars, affixes, by_sound, groups, clash)
  }

  groups
}

data Clash { one: Occurrence, other: Occurrence, sound: Letters, from_end: Size }

// Two words have a name with this sound, and differ in the letter that's `from_end` before its end.
// That doesn't count if the letter is in a listed prefix of both, as when ስለ and ሥለ are both
// listed.
spec fn is_clash(chars: [Char], affixes: Affixes, clash: Clash) -> Bool {
  Clash { one, other, sound, from_end } = clash
  is_reading(chars, affixes, one, sound)
    and is_reading(chars, affixes, other, sound)
    and sound.size >= 2
    and 1 <= from_end <= sound.size
    and chars[one.end - from_end] != chars[other.end - from_end]
    and not (is_in_prefix(chars, affixes, one, one.end - from_end)
      and is_in_prefix(chars, affixes, other, other.end - from_end))
}

// The word begins with a listed prefix that has the position `at`, and leaves two letters or more
// for a name. It doesn't matter where `found` says that the name starts.
pub spec fn is_in_prefix(chars: [Char], affixes: Affixes, found: Occurrence, at: Int) -> Bool {
  found.end <= chars.size and any prefix in affixes.prefixes {
    found.start <= at < found.start + prefix.size <= found.end - 2
      and prefix == chars[found.start..found.start + prefix.size]
  }
}

// Where the word's longest listed prefix ends, or else where the word starts.
pub fn prefix_end(chars: [Char], affixes: Affixes, found: Occurrence) -> Size {
  claim found.start <= result <= found.end
  claim every at in found.start..found.end {
    is_in_prefix(chars, affixes, found, at) == (at < result)
  }

  word = chars[found.start..found.end]
  var longest: Size = 0
  for prefix in affixes.prefixes {
    if prefix.size + min_name_size <= word.size and word.starts_with(prefix) {
      longest = max(longest, prefix.size)
    }
  }

  found.start + longest
}

// A group has the words that start at both of these positions.
spec fn is_grouped(groups: [Group], one: Int, other: Int) -> Bool {
  any group in groups {
    (any found in group.occurrences { found.start == one })
      and (any found in group.occurrences { found.start == other })
  }
}

// So two words of one group have names that match letter by letter, apart from rows that sound the
// same and the sets of ሀ and አ.
pub proof fn grouped_names_sound_alike(
  chars: [Char],
  affixes: Affixes,
  sound: [Char],
  one: Occurrence,
  other: Occurrence,
  at: Size,
) {
  require is_reading(chars, affixes, one, sound), is_reading(chars, affixes, other, sound)
  require at < one.name_end - one.name_start

  claim one.name_end - one.name_start == other.name_end - other.name_start
  claim match_in_a_name(name_letter(chars, one, at), name_letter(chars, other, at))

  sound_of_matches_the_rule(name_letter(chars, one, at), name_letter(chars, other, at))
}

type BySound = Map<Letters, List<Occurrence>>

fn file_by_sound(chars: [Char], affixes: Affixes) -> BySound {
  claim has_only_readings(chars, affixes, result)
  claim every found: Occurrence {
    if has_name(chars, affixes, found) { is_filed(chars, result, found) }
  }

  var by_sound = BySound()
  words = words_of(chars)
  for words_done, word in words {
    invariant has_only_readings(chars, affixes, by_sound)
    invariant every filed: Occurrence {
      if has_name(chars, affixes, filed)
          and words[..words_done].has(Word { start: filed.start, end: filed.end }) {
        is_filed(chars, by_sound, filed)
      }
    }

    spec earlier = by_sound
    ways = readings(chars, affixes, word)
    for ways_done, found in ways {
      invariant has_only_readings(chars, affixes, by_sound)
      invariant every filed: Occurrence {
        if is_filed(chars, earlier, filed) { is_filed(chars, by_sound, filed) }
      }

      invariant every filed in ways[..ways_done] { is_filed(chars, by_sound, filed) }

      by_sound.get_or_insert(name_sound(chars, found), []).push(found)
    }
  }

  by_sound
}

spec fn has_only_readings(chars: [Char], affixes: Affixes, by_sound: BySound) -> Bool {
  every sound, occurrences in by_sound {
    sound.size >= 2 and every found in occurrences { is_reading(chars, affixes, found, sound) }
  }
}

spec fn has_name(chars: [Char], affixes: Affixes, found: Occurrence) -> Bool {
  is_split(chars, affixes, found) and found.name_end - found.name_start >= 2
}

spec fn is_filed(chars: [Char], by_sound: BySound, found: Occurrence) -> Bool {
  found.name_start <= found.end <= chars.size
    and by_sound.get(name_sound(chars, found)) is some(occurrences)
    and occurrences.has(found)
}

// Returns each way to read a word, by the shorter prefix and then the shorter suffix.
fn readings(chars: [Char], affixes: Affixes, word: Word) -> List<Occurrence> {
  require is_whole_word(chars, word.start, word.end)

  claim every reading in result {
    has_name(chars, affixes, reading) and reading.start == word.start and reading.end == word.end
  }

  claim every reading: Occurrence {
    if has_name(chars, affixes, reading)
        and reading.start == word.start
        and reading.end == word.end {
      result.has(reading)
    }
  }

  var found = List<Occurrence>()
  word_endings = endings(chars, affixes, word)
  longest = affixes.prefixes.map(prefix => prefix.size).max() else 0
  for name_start in word.start..=min(word.start + longest, word.end - min_name_size) {
    invariant every reading: Occurrence {
      if has_name(chars, affixes, reading)
          and reading.start == word.start
          and reading.end == word.end
          and reading.name_start < name_start {
        found.has(reading)
      }
    }

    if name_start == word.start
        or affixes.prefixes.any(prefix => prefix == chars[word.start..name_start]) {
      for Ending { name_end, is_merged } in word_endings {
        if (name_end == word.end and not is_merged)
            or name_start + min_size_before_suffix <= name_end {
          found.push(Occurrence {
            start: word.start,
            name_start,
            name_end,
            end: word.end,
            is_merged,
          })
        }
      }
    }
  }

  // With no suffix, the names all have different sizes.
  if word_endings.size == 1 { return found }
  found.filter(reading => not found.any(later => {
    later.name_start > reading.name_start and has_same_sound(chars, reading, later)
  }))
}

fn has_same_sound(chars: [Char], one: Occurrence, other: Occurrence) -> Bool {
  size = one.name_end - one.name_start
  size == other.name_end - other.name_start and every at in 0..size {
    sound_of(name_letter(chars, one, at)) == sound_of(name_letter(chars, other, at))
  }
}

fn name_of(chars: [Char], found: Occurrence) -> Letters {
  List.filled_by(found.name_end - found.name_start, at => name_letter(chars, found, at))
}

fn name_sound(chars: [Char], found: Occurrence) -> Letters {
  List.filled_by(found.name_end - found.name_start, at => sound_of(name_letter(chars, found, at)))
}

pub spec fn is_spelled(chars: [Char], found: Occurrence, letters: [Char]) -> Bool {
  found.name_start <= found.end <= chars.size and chars[found.name_start..found.end] == letters
}

// These are just the spellings that are used, each once and with its count, the commonest first.
spec fn lists_spellings(chars: [Char], occurrences: [Occurrence], spellings: [Spelling]) -> Bool {
  (every found in occurrences {
    any spelling in spellings { is_spelled(chars, found, spelling.letters) }
  })
    and (every spelling in spellings {
      spelling.count > 0
        and spelling.count == occurrences.count(found => is_spelled(chars, found, spelling.letters))
    })
    and every later in 0..spellings.size {
      every earlier in 0..later {
        spellings[earlier].letters != spellings[later].letters
          and spellings[earlier].count >= spellings[later].count
      }
    }
}

fn count_spellings(chars: [Char], occurrences: [Occurrence]) -> List<Spelling> {
  claim lists_spellings(chars, occurrences, result)

  var counts = Map<Letters, Int>()
  for done, found in occurrences {
    invariant every _, count in counts { 0 < count <= done }
    invariant every letters: Letters {
      (counts.get(letters) else 0)
        == occurrences[..done].count(seen => is_spelled(chars, seen, letters))
    }

    invariant every seen in occurrences[..done] {
      seen.name_start <= seen.end <= chars.size and counts.has(chars[seen.name_start..seen.end])
    }

    counts.increment(name_of(chars, found))
  }

  counts.map((letters, count) => Spelling { letters, count }).sorted_by(spelling => -spelling.count)
}

// Whether another reading gathers all of these words, outranks them, and loses no difference.
fn is_covered(
  chars: [Char],
  affixes: Affixes,
  by_sound: BySound,
  occurrences: [Occurrence],
) -> Bool {
  claim if result {
    has_rival(by_sound, occurrences[0].end - occurrences[0].name_start, occurrences)
  }

  first = occurrences[0]
  readings(chars, affixes, first.word()).any(other => {
    if other == first { return false }
    rivals = by_sound.get(name_sound(chars, other)) else panic("every reading has been filed")
    if rank(rivals) <= rank(occurrences) { return false }
    reread = occurrences.filter_map(found => find_word(rivals, found.start))
    reread.size == occurrences.size
      and keeps_differences(
        past_prefixes(chars, affixes, occurrences),
        past_prefixes(chars, affixes, reread),
      )
  })
}

// The names, without any letters that are in a listed prefix of every one of these words.
fn past_prefixes(chars: [Char], affixes: Affixes, occurrences: [Occurrence]) -> List<Letters> {
  skipped = occurrences
      .map(
        found => prefix_end(chars, affixes, found).clamp(found.name_start, found.name_end)
          - found.name_start
      )
      .min()
    else 0
  occurrences.map(found => name_of(chars, Occurrence {
    ..found,
    name_start: found.name_start + skipped,
  }))
}

// Whether any two words that differ in `names` also differ in `reread`. They may not if two listed
// suffixes sound the same: ዮሐንስ and ዮሐንሥ would both be ዮሐን.
fn keeps_differences(names: [Letters], reread: [Letters]) -> Bool {
  require names.size == reread.size

  var first_at = Map<Letters, Size>()
  for at, name in names {
    if names[first_at.get_or_insert(reread[at], at)] != name { return false }
  }

  true
}

// Of two groups with the same words, the one that takes the longer prefix from the first word ranks
// higher, and then the one whose suffix takes less of it.
fn rank(occurrences: [Occurrence]) -> (Size, Size, Size, Bool) {
  first = occurrences[0]
  (occurrences.size, first.name_start, first.name_end, not first.is_merged)
}

fn find_word(occurrences: [Occurrence], start: Size) -> Occurrence? {
  found = try occurrences.get(occurrences.partition_point(earlier => earlier.start < start))
  if found.start == start { found } else { none }
}
