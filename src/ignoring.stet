// The names that the officer has looked at, and that need nothing.
//
// A name is known by the spellings that its words had when she ignored it, however they're read. So
// it stays ignored wherever its words move, but a spelling that she hasn't seen is never hidden.
part proofs/ignoring

import ./affixes { Affixes }
import ./groups { Group, find_groups }
import ./letters { Letters }
import ./readings { Reading, is_counted, is_spelled, name_of, name_sound, readings_of }
import ./sounds { sound_of }
import ./spellings { Spelling }

// Each spelling that she has been shown, with its owner at each press of `i` that showed it.
// They're Frozen, because the whole state is copied for each key.
pub type Ignored { owners: Frozen<Map<Letters, List<Owner>>> = Frozen.of(Map()) }

// A spelling of the ignored words belongs to another name if that was in the list with it.
// `uses_suffixes` is the switch as it was for that list.
type Owner = ignored_name | other_name(uses_suffixes: Bool)

pub fn Ignored.new() -> Ignored { Ignored {} }

pub fn Ignored.is_empty(self) -> Bool { @owners.value.is_empty() }

pub spec fn Ignored.was_shown(self, letters: Letters) -> Bool { @owners.value.has(letters) }

spec fn Ignored.has_owner(self, letters: Letters, owner: Owner) -> Bool {
  @owners.value.get(letters) is some(owners) and owners.has(owner)
}

// Whether the group is kept off the list. Each spelling needs an owner that she has dealt with.
pub fn Ignored.hides(self, chars: [Char], group: Group) -> Bool {
  // Spellings that a list with suffixes on gave to another name hide nothing by themselves.
  claim if result {
    every spelling in group.spellings {
      @has_owner(spelling.letters, :ignored_name)
        or @has_owner(spelling.letters, :other_name(uses_suffixes: false))
    }
  }

  group.spellings.all(spelling => @is_settled(chars, group, spelling.letters))
}

fn Ignored.is_settled(self, chars: [Char], group: Group, letters: Letters) -> Bool {
  @owners.value.get(letters) is some(owners)
    and owners.any(owner => is_dealt_with(chars, group, owner))
}

// Another name is dealt with while the list that it was in would find it spelled in one way.
//
// With suffixes off, `ድህነት ድኅነት ድህነቱ ድኅነቱ` lists two names, and she ignores ድህነቱ / ድኅነቱ. Those
// words can also be read as ድህነት and ድኅነት with ኡ, but these spellings are the other name's, so it
// stays listed. She then picks ድህነት for it, and turns suffixes on. The four words are now one group
// with two spellings, but only the ignored words differ, so it's hidden.
fn is_dealt_with(chars: [Char], group: Group, owner: Owner) -> Bool {
  match owner {
    :ignored_name => true
    :other_name(uses_suffixes) => not differs_in_list(chars, group, uses_suffixes)
  }
}

// Whether a list with this switch would find the group's name spelled in several ways. With
// suffixes on it finds all of the group's words, and with them off only those that have none.
fn differs_in_list(chars: [Char], group: Group, uses_suffixes: Bool) -> Bool {
  claim never panics

  uses_suffixes or group.spellings.all(spelling => {
    group.readings.any(
      reading => reading.has_no_suffix() and not is_spelled(chars, reading, spelling.letters)
    )
  })
}

// Ignores one of the `listed` names.
pub fn Ignored.add(edit self, chars: [Char], affixes: Affixes, listed: [Group], group: Group) {
  claim adds_spellings(chars, affixes, listed, old self, group, self)

  // That name leaves the list, no other does, and none joins it.
  claim every other: Group {
    if listed == groups_to_list(chars, affixes, old self) and listed.has(group) {
      groups_to_list(chars, affixes, self).has(other) == (listed.has(other) and other != group)
    }
  } by {
    only_that_name_is_ignored(chars, affixes, old self, group, self, other)
  }

  spellings = spellings_in_every_reading(chars, affixes, group)
  in_other_names = spellings_of_others(listed, group)
  @record(spellings.difference(in_other_names), :ignored_name)
  @record(spellings.intersection(in_other_names), :other_name(affixes.uses_suffixes))
}

fn Ignored.record(edit self, spellings: Set<Letters>, owner: Owner) {
  claim every letters: Letters {
    @was_shown(letters) == ((old self).was_shown(letters) or spellings.has(letters))
  }

  claim every letters: Letters {
    every other: Owner {
      @has_owner(letters, other)
        == ((old self).has_owner(letters, other) or (spellings.has(letters) and other == owner))
    }
  }

  @owners.edit_value(owners => {
    for letters in spellings { owners.get_or_insert(letters, []).push_unique(owner) }
  })
}

// Each spelling of the group's words gains its owner, and nothing else is recorded or forgotten.
pub spec fn adds_spellings(
  chars: [Char],
  affixes: Affixes,
  listed: [Group],
  before: Ignored,
  group: Group,
  after: Ignored,
) -> Bool {
  every letters: Letters {
    is_read = has_reading(chars, affixes, group, letters)
    gained: Owner = if is_in_another(listed, group, letters) {
      :other_name(affixes.uses_suffixes)
    } else {
      :ignored_name
    }

    after.was_shown(letters) == (before.was_shown(letters) or is_read) and every owner: Owner {
      after.has_owner(letters, owner)
        == (before.has_owner(letters, owner) or (is_read and owner == gained))
    }
  }
}

// A word of the group can be read as a name with these letters. Turning suffixes on only adds
// readings, so this covers both settings.
spec fn has_reading(chars: [Char], affixes: Affixes, group: Group, letters: [Char]) -> Bool {
  any reading in group.readings {
    any other: Reading {
      other.word() == reading.word()
        and is_counted(chars, affixes.with_suffixes(), other)
        and is_spelled(chars, other, letters)
    }
  }
}

// Returns how the group's words are spelled in every reading, with suffixes on or off.
fn spellings_in_every_reading(chars: [Char], affixes: Affixes, group: Group) -> Set<Letters> {
  claim every letters: Letters {
    result.has(letters) == has_reading(chars, affixes, group, letters)
  }

  with_suffixes = affixes.with_suffixes()
  var spellings = Set<Letters>()
  for reading in group.readings {
    for other in readings_of(chars, with_suffixes, reading.word()) {
      spellings.add(name_of(chars, other))
    }
  }

  spellings
}

fn spellings_of_others(listed: [Group], group: Group) -> Set<Letters> {
  claim every letters: Letters { result.has(letters) == is_in_another(listed, group, letters) }

  var spellings = Set<Letters>()
  for other in listed {
    if other.sound == group.sound { continue }
    for spelling in other.spellings { spellings.add(spelling.letters) }
  }

  spellings
}

spec fn is_in_another(listed: [Group], group: Group, letters: Letters) -> Bool {
  any other in listed {
    other.sound != group.sound and any spelling in other.spellings { spelling.letters == letters }
  }
}

// What the list of names has to show.
pub spec fn groups_to_list(chars: [Char], affixes: Affixes, ignored: Ignored) -> [Group] {
  find_groups(chars, affixes).filter(group => not ignored.hides(chars, group))
}
