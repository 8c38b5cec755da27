// Gathers the words that are one name in different spellings.
//
// A word that begins like a prefix can be read in two ways. ከሚሴ is a town, and could also be "from
// ሚሴ". So can one that ends like a suffix. Every reading of every word is filed under the sound of
// its name, and a group is dropped if another has all of its words and shows how they differ.
part covering, proofs/groups

import ./affixes { Affixes }
import ./letters { sixth_form }
import ./sounds { match_in_a_name, sound_of, sound_of_matches_the_rule }
import ./suffixes { Ending, endings, has_suffix, is_in_suffix, min_letters_before_suffix }
import ./words { Word, is_whole_word, letter_count, words_of }

// A lone letter is an initial or the label of a list's item, as in ሀ, ለ, ሐ, and not a name.
const min_name_size = 2

pub type Letters = List<Char>

// A word, read as a prefix from `start` to `name_start`, a name from there to `name_end`, and a
// suffix from there to `end`. A suffix that has merged also has the vowel of the name's last
// letter.
pub data Occurrence { start: Size, name_start: Size, name_end: Size, end: Size, is_merged: Bool }

pub fn Occurrence.word(self) -> Word { Word { start: @start, end: @end } }

fn Occurrence.ending(self) -> Ending { Ending { name_end: @name_end, is_merged: @is_merged } }

pub data Spelling { letters: Letters, count: Size }

// The occurrences are in the report's order, and the commonest spelling is first.
pub data Group { sound: Letters, occurrences: List<Occurrence>, spellings: List<Spelling> }

// The occurrence is a whole word of the report: a listed prefix or none, a name that has this
// sound, and a listed suffix or none.
pub fn is_reading(chars: [Char], affixes: Affixes, found: Occurrence, sound: [Char]) -> Bool {
  is_split(chars, affixes, found)
    and found.name_start + sound.size == found.name_end
    and every at in 0..sound.size { sound_of(name_letter(chars, found, at)) == sound[at] }
}

fn is_split(chars: [Char], affixes: Affixes, found: Occurrence) -> Bool {
  is_whole_word(chars, found.start, found.end)
    and found.start <= found.name_start < found.name_end <= found.end
    and (found.name_start == found.start
      or affixes.prefixes.any(prefix => prefix == chars[found.start..found.name_start]))
    and (found.ending() == Ending { name_end: found.end }
      or (letter_count(chars[found.name_start..found.name_end]) >= 3
        and has_suffix(chars, affixes, found.word(), found.ending())))
}

// A letter of the name, by its position there. One that a suffix has merged with is given in its
// sixth form.
fn name_letter(chars: [Char], found: Occurrence, at: Size) -> Char {
  require found.name_start + at < chars.size

  claim never panics

  char = chars[found.name_start + at]
  if found.is_merged and found.name_start + at == found.name_end - 1 {
    sixth_form(char)
  } else {
    char
  }
}

// A word is one use of a name at most. If it has the name in two places, which takes a prefix that
// sounds like a suffix, the reading with the longer prefix counts.
spec fn is_use(chars: [Char], affixes: Affixes, found: Occurrence, sound: [Char]) -> Bool {
  is_reading(chars, affixes, found, sound) and every other: Occurrence {
    if other.word() == found.word() and is_reading(chars, affixes, other, sound) {
      other.name_start <= found.name_start
    }
  }
}

// Returns the names that are spelled in more than one way, in the order that they first appear.
pub fn find_groups(chars: [Char], affixes: Affixes) -> List<Group> {
  claim every group in result {
    every found in group.occurrences { is_use(chars, affixes, found, group.sound) }
  }

  // A group has every use of its name.
  claim every group in result {
    every found: Occurrence {
      if is_use(chars, affixes, found, group.sound) { group.occurrences.has(found) }
    }
  }

  claim every group in result {
    group.spellings.size >= 2 and lists_spellings(chars, group.occurrences, group.spellings)
  }

  claim every group in result { group.sound.size >= 2 }

  // A name has one group at most.
  claim result.all_distinct(group => group.sound)

  // No two words that spell a name differently are missed.
  claim every clash: Clash {
    if is_clash(chars, affixes, clash) {
      is_grouped(chars, affixes, result, clash.one.start, clash.other.start)
    }
  }

  by_sound = file_by_sound(chars, affixes)
  var groups = List<Group>()
  for sound, occurrences in by_sound {
    invariant every done, filed in by_sound {
      _rest.has(done)
        or has_one_spelling(chars, filed)
        or has_rival(chars, affixes, by_sound, filed)
        or any group in groups { group.occurrences == filed }
    }

    invariant groups.all_distinct(group => group.sound)
    invariant every group in groups { not _rest.has(group.sound) }

    // Most readings match no other, and counting their one spelling would be slow.
    if occurrences.size == 1 { continue }
    spellings = count_spellings(chars, occurrences)
    if spellings.size > 1 and not is_covered(chars, affixes, by_sound, occurrences) {
      groups.push(Group { sound, occurrences, spellings })
    }
  }

  prove every clash: Clash {
    if is_clash(chars, affixes, clash) {
      is_grouped(chars, affixes, groups, clash.one.start, clash.other.start)
    }
  } by {
    prove name_sound(chars, clash.one) == clash.sound
      and name_sound(chars, clash.other) == clash.sound
    clash_is_grouped(chars, affixes, by_sound, groups, clash)
  }

  groups
}

data Clash { one: Occurrence, other: Occurrence, sound: Letters, at: Size }

// Two words have a name with this sound, and differ in its letter at `at`. That doesn't count if
// the letter is in a listed prefix of both, as when ስለ and ሥለ are both listed.
spec fn is_clash(chars: [Char], affixes: Affixes, clash: Clash) -> Bool {
  Clash { one, other, sound, at } = clash
  is_use(chars, affixes, one, sound)
    and is_use(chars, affixes, other, sound)
    and sound.size >= 2
    and differ_at(chars, one, other, at)
    and not (is_in_prefix(chars, affixes, one, one.name_start + at)
      and is_in_prefix(chars, affixes, other, other.name_start + at))
}

spec fn differ_at(chars: [Char], one: Occurrence, other: Occurrence, at: Size) -> Bool {
  one.name_start + at < one.name_end <= chars.size
    and other.name_start + at < other.name_end <= chars.size
    and name_letter(chars, one, at) != name_letter(chars, other, at)
}

// The word begins with a listed prefix that has the position `at`, and leaves two letters or more
// for a name. It doesn't matter where `found` says that the name starts.
pub spec fn is_in_prefix(chars: [Char], affixes: Affixes, found: Occurrence, at: Int) -> Bool {
  found.end <= chars.size and any prefix in affixes.prefixes {
    found.start <= at < found.start + prefix.size <= found.end - 2
      and prefix == chars[found.start..found.start + prefix.size]
  }
}

// Where the word's longest listed prefix ends, or else where the word starts.
pub fn prefix_end(chars: [Char], affixes: Affixes, found: Occurrence) -> Size {
  claim found.start <= result <= found.end
  claim every at in found.start..found.end {
    is_in_prefix(chars, affixes, found, at) == (at < result)
  }

  word = chars[found.start..found.end]
  var longest: Size = 0
  for prefix in affixes.prefixes {
    if prefix.size + min_name_size <= word.size and word.starts_with(prefix) {
      longest = max(longest, prefix.size)
    }
  }

  found.start + longest
}

spec fn is_grouped(
  chars: [Char],
  affixes: Affixes,
  groups: [Group],
  one: Size,
  other: Size,
) -> Bool {
  any group in groups { tells_apart(chars, affixes, group.occurrences, one, other) }
}

// These occurrences have the words that start at both positions, and spell them differently.
spec fn tells_apart(
  chars: [Char],
  affixes: Affixes,
  occurrences: [Occurrence],
  one_start: Size,
  other_start: Size,
) -> Bool {
  opaque
  any one in occurrences {
    any other in occurrences {
      one.start == one_start
        and other.start == other_start
        and differ_among(chars, affixes, occurrences, one, other)
    }
  }
}

// The two names differ in a letter that isn't in a listed prefix of every one of the occurrences.
spec fn differ_among(
  chars: [Char],
  affixes: Affixes,
  occurrences: [Occurrence],
  one: Occurrence,
  other: Occurrence,
) -> Bool {
  opaque
  any at in 0..chars.size {
    differ_at(chars, one, other, at) and not is_in_every_prefix(chars, affixes, occurrences, at)
  }
}

spec fn is_in_every_prefix(
  chars: [Char],
  affixes: Affixes,
  occurrences: [Occurrence],
  at: Int,
) -> Bool {
  every found in occurrences { is_in_prefix(chars, affixes, found, found.name_start + at) }
}

// While suffixes are off, every reading counts as a use, and its name is the rest of the word just
// as it's written. So no claim about groups or picks then makes an exception for a suffix.
pub proof fn no_suffix_counts_while_off(
  chars: [Char],
  affixes: Affixes,
  found: Occurrence,
  sound: [Char],
) {
  require not affixes.uses_suffixes, is_reading(chars, affixes, found, sound)

  claim is_use(chars, affixes, found, sound) and found.name_end == found.end and not found.is_merged
  claim every at in 0..sound.size {
    name_letter(chars, found, at) == chars[found.name_start + at]
  }

  claim every at in 0..chars.size { not is_in_suffix(chars, affixes, found.word(), at) }
}

// So two words of one group have names that match letter by letter, apart from rows that sound the
// same and the sets of ሀ and አ.
pub proof fn grouped_names_sound_alike(
  chars: [Char],
  affixes: Affixes,
  sound: [Char],
  one: Occurrence,
  other: Occurrence,
  at: Size,
) {
  require is_reading(chars, affixes, one, sound), is_reading(chars, affixes, other, sound)
  require at < one.name_end - one.name_start

  claim one.name_end - one.name_start == other.name_end - other.name_start
  claim match_in_a_name(name_letter(chars, one, at), name_letter(chars, other, at))

  sound_of_matches_the_rule(name_letter(chars, one, at), name_letter(chars, other, at))
}

// A word of the group can be read as a name with these letters. Turning suffixes on only adds ways
// to read a word, so this covers both settings.
pub spec fn has_reading(chars: [Char], affixes: Affixes, group: Group, letters: [Char]) -> Bool {
  any found in group.occurrences {
    any reading: Occurrence {
      reading.word() == found.word()
        and is_counted(chars, affixes.with_suffixes(), reading)
        and is_spelled(chars, reading, letters)
    }
  }
}

// Returns how the group's words are spelled in every reading, with suffixes on or off.
pub fn spellings_in_every_reading(chars: [Char], affixes: Affixes, group: Group) -> Set<Letters> {
  claim every letters: Letters {
    result.has(letters) == has_reading(chars, affixes, group, letters)
  }

  with_suffixes = affixes.with_suffixes()
  var spellings = Set<Letters>()
  for found in group.occurrences {
    for reading in readings(chars, with_suffixes, found.word()) {
      spellings.add(name_of(chars, reading))
    }
  }

  spellings
}

// Whether the name is spelled in several ways by the words in which it has no suffix.
pub fn differs_without_suffixes(chars: [Char], group: Group) -> Bool {
  claim never panics

  group.spellings.all(spelling => {
    group.occurrences.any(found => {
      found.ending() == Ending { name_end: found.end }
        and not is_spelled(chars, found, spelling.letters)
    })
  })
}

pub proof fn spelling_has_its_groups_sound(
  chars: [Char],
  affixes: Affixes,
  group: Group,
  spelling: Spelling,
) {
  require find_groups(chars, affixes).has(group), group.spellings.has(spelling)

  claim spelling.letters.map(char => sound_of(char)) == group.sound

  prove any found in group.occurrences { is_spelled(chars, found, spelling.letters) }
}

type BySound = Map<Letters, List<Occurrence>>

fn file_by_sound(chars: [Char], affixes: Affixes) -> BySound {
  claim has_only_uses(chars, affixes, result)
  claim every found: Occurrence {
    if is_counted(chars, affixes, found) { is_filed(chars, result, found) }
  }

  var by_sound = BySound()
  words = words_of(chars)
  for words_done, word in words {
    invariant has_only_uses(chars, affixes, by_sound)
    invariant every filed: Occurrence {
      if is_counted(chars, affixes, filed)
          and words[..words_done].has(Word { start: filed.start, end: filed.end }) {
        is_filed(chars, by_sound, filed)
      }
    }

    spec earlier = by_sound
    ways = readings(chars, affixes, word)
    for ways_done, found in ways {
      invariant has_only_uses(chars, affixes, by_sound)
      invariant every filed: Occurrence {
        if is_filed(chars, earlier, filed) { is_filed(chars, by_sound, filed) }
      }

      invariant every filed in ways[..ways_done] { is_filed(chars, by_sound, filed) }

      by_sound.get_or_insert(name_sound(chars, found), []).push(found)
    }
  }

  by_sound
}

spec fn has_only_uses(chars: [Char], affixes: Affixes, by_sound: BySound) -> Bool {
  every sound, occurrences in by_sound {
    sound.size >= 2 and every found in occurrences { is_use(chars, affixes, found, sound) }
  }
}

spec fn has_name(chars: [Char], affixes: Affixes, found: Occurrence) -> Bool {
  is_split(chars, affixes, found) and found.name_end - found.name_start >= 2
}

spec fn is_counted(chars: [Char], affixes: Affixes, found: Occurrence) -> Bool {
  has_name(chars, affixes, found) and is_use(chars, affixes, found, name_sound(chars, found))
}

spec fn is_filed(chars: [Char], by_sound: BySound, found: Occurrence) -> Bool {
  found.name_start <= found.name_end <= chars.size
    and by_sound.get(name_sound(chars, found)) is some(occurrences)
    and occurrences.has(found)
}

// Returns one way to read the word for each name that it may have.
fn readings(chars: [Char], affixes: Affixes, word: Word) -> List<Occurrence> {
  require is_whole_word(chars, word.start, word.end)

  claim every reading in result {
    is_counted(chars, affixes, reading) and reading.word() == word
  }

  claim every reading: Occurrence {
    if is_counted(chars, affixes, reading) and reading.word() == word { result.has(reading) }
  }

  ways = splits(chars, affixes, word)
  if not affixes.uses_suffixes { return ways }
  prove every way in ways {
    is_counted(chars, affixes, way) == not is_repeated(chars, ways, way)
  } by {
    last_reading_counts(chars, affixes, ways, way)
  }

  ways.filter(way => not is_repeated(chars, ways, way))
}

// Whether the word has the same name again, after a longer prefix.
fn is_repeated(chars: [Char], ways: [Occurrence], way: Occurrence) -> Bool {
  proved require way.name_start <= way.name_end <= chars.size
  proved require every later in ways { later.name_start <= later.name_end <= chars.size }

  claim never panics

  ways.any(later => later.name_start > way.name_start and has_same_sound(chars, way, later))
}

// Returns each way to split a word, by the shorter prefix and then the shorter suffix.
fn splits(chars: [Char], affixes: Affixes, word: Word) -> List<Occurrence> {
  require is_whole_word(chars, word.start, word.end)

  claim every way in result { has_name(chars, affixes, way) and way.word() == word }
  claim every way: Occurrence {
    if has_name(chars, affixes, way) and way.word() == word { result.has(way) }
  }

  var found = List<Occurrence>()
  word_endings = endings(chars, affixes, word)
  longest = affixes.prefixes.map(prefix => prefix.size).max() else 0
  for name_start in word.start..=min(word.start + longest, word.end - min_name_size) {
    invariant every way in found { has_name(chars, affixes, way) and way.word() == word }
    invariant every way: Occurrence {
      if has_name(chars, affixes, way) and way.word() == word and way.name_start < name_start {
        found.has(way)
      }
    }

    if name_start > word.start
        and not affixes.prefixes.any(prefix => prefix == chars[word.start..name_start]) {
      continue
    }

    for done, Ending { name_end, is_merged } in word_endings {
      invariant every way in found { has_name(chars, affixes, way) and way.word() == word }
      invariant every way: Occurrence {
        if has_name(chars, affixes, way)
            and way.word() == word
            and (way.name_start < name_start
              or way.name_start == name_start and word_endings[..done].has(way.ending())) {
          found.has(way)
        }
      }

      if (name_end == word.end and not is_merged)
          or (name_start < name_end
            and letter_count(chars[name_start..name_end]) >= min_letters_before_suffix) {
        found.push(Occurrence { start: word.start, name_start, name_end, end: word.end, is_merged })
      }
    }
  }

  found
}

fn has_same_sound(chars: [Char], one: Occurrence, other: Occurrence) -> Bool {
  require one.name_start <= one.name_end <= chars.size
  require other.name_start <= other.name_end <= chars.size

  claim never panics

  size = one.name_end - one.name_start
  size == other.name_end - other.name_start and every at in 0..size {
    sound_of(name_letter(chars, one, at)) == sound_of(name_letter(chars, other, at))
  }
}

fn name_of(chars: [Char], found: Occurrence) -> Letters {
  require found.name_start <= found.name_end <= chars.size

  claim never panics

  List.filled_by(found.name_end - found.name_start, at => name_letter(chars, found, at))
}

fn name_sound(chars: [Char], found: Occurrence) -> Letters {
  require found.name_start <= found.name_end <= chars.size

  claim never panics

  List.filled_by(found.name_end - found.name_start, at => sound_of(name_letter(chars, found, at)))
}

pub fn is_spelled(chars: [Char], found: Occurrence, letters: [Char]) -> Bool {
  found.name_start <= found.name_end <= chars.size and name_of(chars, found) == letters
}

// These are just the spellings that are used, each once and with its count, the commonest first.
spec fn lists_spellings(chars: [Char], occurrences: [Occurrence], spellings: [Spelling]) -> Bool {
  (every found in occurrences {
    any spelling in spellings { is_spelled(chars, found, spelling.letters) }
  })
    and (every spelling in spellings {
      spelling.count > 0
        and spelling.count == occurrences.count(found => is_spelled(chars, found, spelling.letters))
    })
    and every later in 0..spellings.size {
      every earlier in 0..later {
        spellings[earlier].letters != spellings[later].letters
          and spellings[earlier].count >= spellings[later].count
      }
    }
}

fn count_spellings(chars: [Char], occurrences: [Occurrence]) -> List<Spelling> {
  claim lists_spellings(chars, occurrences, result)

  var counts = Map<Letters, Int>()
  for done, found in occurrences {
    invariant every _, count in counts { 0 < count <= done }
    invariant every letters: Letters {
      (counts.get(letters) else 0)
        == occurrences[..done].count(seen => is_spelled(chars, seen, letters))
    }

    invariant every seen in occurrences[..done] {
      seen.name_start <= seen.name_end <= chars.size and counts.has(name_of(chars, seen))
    }

    counts.increment(name_of(chars, found))
  }

  counts.map((letters, count) => Spelling { letters, count }).sorted_by(spelling => -spelling.count)
}
