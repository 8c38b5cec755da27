// The names that the officer has looked at, and that need nothing.
part proofs/ignoring

import ./affixes { Affixes }
import ./groups { Group, find_groups }
import ./letters { Letters }
import ./readings {
  Reading, is_counted, is_counted_as, is_spelled, name_of, name_sound, readings_of,
}
import ./sounds { sound_of }
import ./spellings { Spelling }

// A name is known by the spellings that its words had when she ignored it, however they're read. So
// it stays ignored wherever its words move, but a spelling that she hasn't seen is never hidden.
//
// A spelling that another name in the list had too mustn't hide that name. With suffixes on, it
// isn't recorded. With them off, it's `shared`: once that name is spelled in one way, the ignored
// words may still differ before a suffix, and the spelling then counts as shown.
pub type Ignored { spellings: Set<Letters> = Set(), shared: Set<Letters> = Set() }

pub fn Ignored.new() -> Ignored { Ignored {} }

pub fn Ignored.is_empty(self) -> Bool { @spellings.is_empty() and @shared.is_empty() }

pub fn Ignored.has_seen(self, letters: Letters) -> Bool {
  @spellings.has(letters) or @shared.has(letters)
}

pub fn Ignored.has(self, chars: [Char], group: Group) -> Bool {
  group.spellings.all(spelling => @spellings.has(spelling.letters))
    or (group.spellings.all(spelling => @has_seen(spelling.letters))
      and not differs_without_suffixes(chars, group))
}

// Ignores one of the `listed` names.
pub fn Ignored.add(edit self, chars: [Char], affixes: Affixes, listed: [Group], group: Group) {
  claim adds_spellings(chars, affixes, listed, old self, group, self)

  spellings = spellings_in_every_reading(chars, affixes, group)
  in_other_names = spellings_of_others(listed, group)
  @spellings.add_all(spellings.difference(in_other_names))
  if not affixes.uses_suffixes { @shared.add_all(spellings.intersection(in_other_names)) }
}

// A word of the group can be read as a name with these letters. Turning suffixes on only adds
// readings, so this covers both settings.
spec fn has_reading(chars: [Char], affixes: Affixes, group: Group, letters: [Char]) -> Bool {
  any reading in group.readings {
    any other: Reading {
      other.word() == reading.word()
        and is_counted(chars, affixes.with_suffixes(), other)
        and is_spelled(chars, other, letters)
    }
  }
}

// Returns how the group's words are spelled in every reading, with suffixes on or off.
fn spellings_in_every_reading(chars: [Char], affixes: Affixes, group: Group) -> Set<Letters> {
  claim every letters: Letters {
    result.has(letters) == has_reading(chars, affixes, group, letters)
  }

  with_suffixes = affixes.with_suffixes()
  var spellings = Set<Letters>()
  for reading in group.readings {
    for other in readings_of(chars, with_suffixes, reading.word()) {
      spellings.add(name_of(chars, other))
    }
  }

  spellings
}

// Whether the name is spelled in several ways by the words in which it has no suffix.
fn differs_without_suffixes(chars: [Char], group: Group) -> Bool {
  claim never panics

  group.spellings.all(spelling => {
    group.readings.any(reading => {
      reading.has_no_suffix() and not is_spelled(chars, reading, spelling.letters)
    })
  })
}

fn spellings_of_others(listed: [Group], group: Group) -> Set<Letters> {
  claim every letters: Letters { result.has(letters) == is_in_another(listed, group, letters) }

  var spellings = Set<Letters>()
  for other in listed {
    if other.sound == group.sound { continue }
    for spelling in other.spellings { spellings.add(spelling.letters) }
  }

  spellings
}

spec fn is_in_another(listed: [Group], group: Group, letters: Letters) -> Bool {
  any other in listed {
    other.sound != group.sound and any spelling in other.spellings { spelling.letters == letters }
  }
}

pub spec fn adds_spellings(
  chars: [Char],
  affixes: Affixes,
  listed: [Group],
  before: Ignored,
  group: Group,
  after: Ignored,
) -> Bool {
  every letters: Letters {
    is_read = has_reading(chars, affixes, group, letters)
    is_shared = is_in_another(listed, group, letters)
    after.spellings.has(letters) == (before.spellings.has(letters) or (is_read and not is_shared))
      and after.shared.has(letters)
        == (before.shared.has(letters) or (is_read and is_shared and not affixes.uses_suffixes))
  }
}

// What the list of names has to show.
pub spec fn groups_to_list(chars: [Char], affixes: Affixes, ignored: Ignored) -> [Group] {
  find_groups(chars, affixes).filter(group => not ignored.has(chars, group))
}
