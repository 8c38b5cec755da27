// The names that the officer has looked at, and that need nothing.
import ./affixes { Affixes }
import ./groups { Group, Letters, find_groups }

// A name is known by the spellings that she was shown when she ignored it. So it stays ignored
// wherever its words move, but a spelling that she hasn't seen is never hidden from her.
pub type Ignored { spellings: Set<Letters> = Set() }

pub fn Ignored.new() -> Ignored { Ignored {} }

pub fn Ignored.is_empty(self) -> Bool { @spellings.is_empty() }

pub fn Ignored.has(self, group: Group) -> Bool {
  group.spellings.all(spelling => @spellings.has(spelling.letters))
}

pub fn Ignored.add(edit self, group: Group) {
  for spelling in group.spellings { @spellings.add(spelling.letters) }
}

// What the list of names has to show.
pub spec fn groups_to_list(chars: [Char], affixes: Affixes, ignored: Ignored) -> [Group] {
  find_groups(chars, affixes).filter(group => not ignored.has(group))
}
