// The names that the officer has looked at, and that need nothing.
import ./affixes { Affixes }
import ./groups { Group, Letters, find_groups, spelling_has_its_groups_sound }
import ./sounds { sound_of }

// A name is known by the spellings that she was shown when she ignored it. So it stays ignored
// wherever its words move, but a spelling that she hasn't seen is never hidden from her.
pub type Ignored { spellings: Set<Letters> = Set() }

pub fn Ignored.new() -> Ignored { Ignored {} }

pub fn Ignored.is_empty(self) -> Bool { @spellings.is_empty() }

pub spec fn Ignored.has_seen(self, letters: Letters) -> Bool { @spellings.has(letters) }

pub fn Ignored.has(self, group: Group) -> Bool {
  group.spellings.all(spelling => @spellings.has(spelling.letters))
}

pub fn Ignored.add(edit self, group: Group) {
  claim adds_spellings(old self, group, self)

  for spelling in group.spellings { @spellings.add(spelling.letters) }
}

pub spec fn adds_spellings(before: Ignored, group: Group, after: Ignored) -> Bool {
  every letters: Letters {
    after.has_seen(letters)
      == (before.has_seen(letters) or group.spellings.any(shown => shown.letters == letters))
  }
}

// What the list of names has to show.
pub spec fn groups_to_list(chars: [Char], affixes: Affixes, ignored: Ignored) -> [Group] {
  find_groups(chars, affixes).filter(group => not ignored.has(group))
}

// Two names may share a word, but never a spelling. So ignoring one leaves the other as it was.
pub proof fn only_that_name_is_ignored(
  chars: [Char],
  affixes: Affixes,
  before: Ignored,
  selected: Group,
  after: Ignored,
  group: Group,
) {
  require groups_to_list(chars, affixes, before).has(selected),
    adds_spellings(before, selected, after)

  claim groups_to_list(chars, affixes, after).has(group)
    == (groups_to_list(chars, affixes, before).has(group) and group != selected)

  if group != selected and find_groups(chars, affixes).has(group) {
    prove group.sound != selected.sound
    prove every spelling in group.spellings {
      spelling.letters.map(char => sound_of(char)) == group.sound
    } by {
      spelling_has_its_groups_sound(chars, affixes, group, spelling)
    }

    prove every spelling in selected.spellings {
      spelling.letters.map(char => sound_of(char)) == selected.sound
    } by {
      spelling_has_its_groups_sound(chars, affixes, selected, spelling)
    }

    prove after.has(group) == before.has(group)
  }
}
