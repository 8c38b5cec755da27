// The names that the officer has looked at, and that need nothing.
import ./affixes { Affixes }
import ./groups {
  Group, differs_without_suffixes, every_group_differs_while_off, find_groups, has_reading,
  spelling_has_its_groups_sound, spelling_is_a_reading, spellings_in_every_reading,
}
import ./letters { Letters }
import ./sounds { sound_of }

// A name is known by the spellings that its words had when she ignored it, however they're read. So
// it stays ignored wherever its words move, but a spelling that she hasn't seen is never hidden.
//
// A spelling that another name in the list had too mustn't hide that name. With suffixes on, it
// isn't recorded. With them off, it's `shared`: once that name is spelled in one way, the ignored
// words may still differ before a suffix, and the spelling then counts as shown.
pub type Ignored { spellings: Set<Letters> = Set(), shared: Set<Letters> = Set() }

pub fn Ignored.new() -> Ignored { Ignored {} }

pub fn Ignored.is_empty(self) -> Bool { @spellings.is_empty() and @shared.is_empty() }

pub fn Ignored.has_seen(self, letters: Letters) -> Bool {
  @spellings.has(letters) or @shared.has(letters)
}

pub fn Ignored.has(self, chars: [Char], group: Group) -> Bool {
  group.spellings.all(spelling => @spellings.has(spelling.letters))
    or (group.spellings.all(spelling => @has_seen(spelling.letters))
      and not differs_without_suffixes(chars, group))
}

// Ignores one of the `listed` names.
pub fn Ignored.add(edit self, chars: [Char], affixes: Affixes, listed: [Group], group: Group) {
  claim adds_spellings(chars, affixes, listed, old self, group, self)

  spellings = spellings_in_every_reading(chars, affixes, group)
  in_other_names = spellings_of_others(listed, group)
  @spellings.add_all(spellings.difference(in_other_names))
  if not affixes.uses_suffixes { @shared.add_all(spellings.intersection(in_other_names)) }
}

fn spellings_of_others(listed: [Group], group: Group) -> Set<Letters> {
  claim every letters: Letters { result.has(letters) == is_in_another(listed, group, letters) }

  var spellings = Set<Letters>()
  for other in listed {
    if other.sound == group.sound { continue }
    for spelling in other.spellings { spellings.add(spelling.letters) }
  }

  spellings
}

spec fn is_in_another(listed: [Group], group: Group, letters: Letters) -> Bool {
  any other in listed {
    other.sound != group.sound and any spelling in other.spellings { spelling.letters == letters }
  }
}

pub spec fn adds_spellings(
  chars: [Char],
  affixes: Affixes,
  listed: [Group],
  before: Ignored,
  group: Group,
  after: Ignored,
) -> Bool {
  every letters: Letters {
    is_read = has_reading(chars, affixes, group, letters)
    is_shared = is_in_another(listed, group, letters)
    after.spellings.has(letters) == (before.spellings.has(letters) or (is_read and not is_shared))
      and after.shared.has(letters)
        == (before.shared.has(letters) or (is_read and is_shared and not affixes.uses_suffixes))
  }
}

// What the list of names has to show.
pub spec fn groups_to_list(chars: [Char], affixes: Affixes, ignored: Ignored) -> [Group] {
  find_groups(chars, affixes).filter(group => not ignored.has(chars, group))
}

// Two names may share a word, but never a spelling. So all of the selected name's spellings are
// recorded, and none of another's is, except as `shared`.
pub proof fn only_that_name_is_ignored(
  chars: [Char],
  affixes: Affixes,
  before: Ignored,
  selected: Group,
  after: Ignored,
  group: Group,
) {
  require groups_to_list(chars, affixes, before).has(selected),
    adds_spellings(chars, affixes, groups_to_list(chars, affixes, before), before, selected, after)

  claim groups_to_list(chars, affixes, after).has(group)
    == (groups_to_list(chars, affixes, before).has(group) and group != selected)

  listed = groups_to_list(chars, affixes, before)
  if group == selected {
    prove every spelling in selected.spellings { after.spellings.has(spelling.letters) } by {
      spelling_is_a_reading(chars, affixes, selected, spelling)
      spelling_has_its_groups_sound(chars, affixes, selected, spelling)
      prove every other in listed {
        every theirs in other.spellings {
          theirs.letters.map(char => sound_of(char)) == other.sound
        }
      } by {
        spelling_has_its_groups_sound(chars, affixes, other, theirs)
      }

      prove not is_in_another(listed, selected, spelling.letters)
    }
  } else if listed.has(group) {
    prove group.sound != selected.sound
    prove every spelling in group.spellings { is_in_another(listed, selected, spelling.letters) }
    if not affixes.uses_suffixes { every_group_differs_while_off(chars, affixes, group) }
    prove not after.has(chars, group)
  } else if find_groups(chars, affixes).has(group) {
    prove before.has(chars, group)
    prove every spelling in group.spellings {
      (after.spellings.has(spelling.letters) or not before.spellings.has(spelling.letters))
        and (after.has_seen(spelling.letters) or not before.has_seen(spelling.letters))
    }

    prove after.has(chars, group)
  }
}
