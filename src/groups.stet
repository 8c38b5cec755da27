// Gathers the words that are one name in different spellings.
//
// Every reading of every word is filed under the sound of its name, so a word can be in several
// groups. A group is dropped if another has all of its words and shows how they differ.
part covering, proofs/groups

import ./affixes { Affixes }
import ./letters { Letters }
import ./prefixes { is_in_prefix, prefix_end }
import ./readings {
  Reading, is_counted, is_counted_as, is_spelled, name_letter, name_of, name_sound, readings_of,
}
import ./spellings { Spelling, count_spellings, lists_spellings }
import ./words { Word, words_of }

// The readings are in the report's order, and the commonest spelling is first.
pub data Group { sound: Letters, readings: List<Reading>, spellings: List<Spelling> }

// Returns the names that are spelled in more than one way, in the order that they first appear.
pub fn find_groups(chars: [Char], affixes: Affixes) -> List<Group> {
  claim every group in result {
    every reading in group.readings { is_counted_as(chars, affixes, reading, group.sound) }
  }

  // A group has every reading that counts for its name.
  claim every group in result {
    every reading: Reading {
      if is_counted_as(chars, affixes, reading, group.sound) { group.readings.has(reading) }
    }
  }

  claim every group in result {
    group.spellings.size >= 2 and lists_spellings(chars, group.readings, group.spellings)
  }

  claim every group in result { group.sound.size >= 2 }

  // A name has one group at most.
  claim result.all_distinct(group => group.sound)

  // No two words that spell a name differently are missed.
  claim every clash: Clash {
    if is_clash(chars, affixes, clash) {
      is_grouped(chars, affixes, result, clash.one.start, clash.other.start)
    }
  }

  by_sound = file_by_sound(chars, affixes)
  var groups = List<Group>()
  for sound, readings in by_sound {
    invariant every done, filed in by_sound {
      _rest.has(done)
        or has_one_spelling(chars, filed)
        or has_rival(chars, affixes, by_sound, filed)
        or any group in groups { group.readings == filed }
    }

    invariant groups.all_distinct(group => group.sound)
    invariant every group in groups { not _rest.has(group.sound) }

    // Most readings match no other, and counting their one spelling would be slow.
    if readings.size == 1 { continue }
    spellings = count_spellings(chars, readings)
    if spellings.size > 1 and not is_covered(chars, affixes, by_sound, readings) {
      groups.push(Group { sound, readings, spellings })
    }
  }

  prove every clash: Clash {
    if is_clash(chars, affixes, clash) {
      is_grouped(chars, affixes, groups, clash.one.start, clash.other.start)
    }
  } by {
    prove name_sound(chars, clash.one) == clash.sound
      and name_sound(chars, clash.other) == clash.sound
    clash_is_grouped(chars, affixes, by_sound, groups, clash)
  }

  groups
}

data Clash { one: Reading, other: Reading, sound: Letters, at: Size }

// Two words have a name with this sound, and differ in its letter at `at`. That doesn't count if
// the letter is in a listed prefix of both, as when ስለ and ሥለ are both listed.
spec fn is_clash(chars: [Char], affixes: Affixes, clash: Clash) -> Bool {
  Clash { one, other, sound, at } = clash
  is_counted_as(chars, affixes, one, sound)
    and is_counted_as(chars, affixes, other, sound)
    and sound.size >= 2
    and differ_at(chars, one, other, at)
    and not (is_in_prefix(chars, affixes, one.word(), one.name_start + at)
      and is_in_prefix(chars, affixes, other.word(), other.name_start + at))
}

spec fn differ_at(chars: [Char], one: Reading, other: Reading, at: Size) -> Bool {
  one.name_start + at < one.name_end <= chars.size
    and other.name_start + at < other.name_end <= chars.size
    and name_letter(chars, one, at) != name_letter(chars, other, at)
}

spec fn is_grouped(
  chars: [Char],
  affixes: Affixes,
  groups: [Group],
  one: Size,
  other: Size,
) -> Bool {
  any group in groups { tells_apart(chars, affixes, group.readings, one, other) }
}

// These readings have the words that start at both positions, and spell them differently.
spec fn tells_apart(
  chars: [Char],
  affixes: Affixes,
  readings: [Reading],
  one_start: Size,
  other_start: Size,
) -> Bool {
  opaque
  any one in readings {
    any other in readings {
      one.start == one_start
        and other.start == other_start
        and differ_among(chars, affixes, readings, one, other)
    }
  }
}

// The two names differ in a letter that isn't in a listed prefix of every one of the readings.
spec fn differ_among(
  chars: [Char],
  affixes: Affixes,
  readings: [Reading],
  one: Reading,
  other: Reading,
) -> Bool {
  opaque
  any at in 0..chars.size {
    differ_at(chars, one, other, at) and not is_in_every_prefix(chars, affixes, readings, at)
  }
}

spec fn is_in_every_prefix(chars: [Char], affixes: Affixes, readings: [Reading], at: Int) -> Bool {
  every reading in readings {
    is_in_prefix(chars, affixes, reading.word(), reading.name_start + at)
  }
}

type BySound = Map<Letters, List<Reading>>

fn file_by_sound(chars: [Char], affixes: Affixes) -> BySound {
  claim has_only_counted(chars, affixes, result)
  claim every reading: Reading {
    if is_counted(chars, affixes, reading) { is_filed(chars, result, reading) }
  }

  var by_sound = BySound()
  words = words_of(chars)
  for words_done, word in words {
    invariant has_only_counted(chars, affixes, by_sound)
    invariant every filed: Reading {
      if is_counted(chars, affixes, filed)
          and words[..words_done].has(Word { start: filed.start, end: filed.end }) {
        is_filed(chars, by_sound, filed)
      }
    }

    spec earlier = by_sound
    readings = readings_of(chars, affixes, word)
    for readings_done, reading in readings {
      invariant has_only_counted(chars, affixes, by_sound)
      invariant every filed: Reading {
        if is_filed(chars, earlier, filed) { is_filed(chars, by_sound, filed) }
      }

      invariant every filed in readings[..readings_done] { is_filed(chars, by_sound, filed) }

      by_sound.get_or_insert(name_sound(chars, reading), []).push(reading)
    }
  }

  by_sound
}

spec fn has_only_counted(chars: [Char], affixes: Affixes, by_sound: BySound) -> Bool {
  every sound, readings in by_sound {
    sound.size >= 2 and every reading in readings { is_counted_as(chars, affixes, reading, sound) }
  }
}

spec fn is_filed(chars: [Char], by_sound: BySound, reading: Reading) -> Bool {
  reading.name_start <= reading.name_end <= chars.size
    and by_sound.get(name_sound(chars, reading)) is some(readings)
    and readings.has(reading)
}
