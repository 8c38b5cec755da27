// The names that are left to harmonize, and what to say of them. The list of names, a save and the
// opening of a report all count them here.
import ./affixes { Affixes }
import ./groups { Group, find_groups }
import ./ignoring { Ignored, groups_to_list }

// `has_hidden` is whether any other name is spelled in several ways, but is ignored.
pub data Listing { groups: List<Group>, has_hidden: Bool }

pub fn Listing.new(chars: [Char], affixes: Affixes, ignored: Ignored) -> Listing {
  claim result.groups == groups_to_list(chars, affixes, ignored)

  // Whatever is ignored, a spelling that she hasn't seen is shown.
  claim every group in find_groups(chars, affixes) {
    result.groups.has(group)
      or every spelling in group.spellings { ignored.was_shown(spelling.letters) }
  }

  var groups = find_groups(chars, affixes)
  total = groups.size
  groups.retain(group => not ignored.hides(chars, group))
  has_hidden = groups.size < total
  Listing { groups, has_hidden }
}

// Returns none if no name is left.
pub fn Listing.names_left(self) -> Text? {
  if @groups.is_empty() { return none }
  count = @groups.size.with_noun("name is", "names are")
  "{count} spelled in more than one way. Press Ctrl-G to choose."
}

// Says how many names are left, or why none is. That may take grouping the report a second time.
pub fn Listing.summary(self, chars: [Char], affixes: Affixes, ignored: Ignored) -> Text {
  if @names_left() is some(count) { return count }
  with_suffixes = if affixes.uses_suffixes {
    self
  } else {
    Listing.new(chars, affixes.with_suffixes(), ignored)
  }

  if not with_suffixes.groups.is_empty() {
    "Some names differ before a suffix. Press s in the list of names."
  } else if @has_hidden or with_suffixes.has_hidden {
    "Every other name is spelled in one way."
  } else {
    "Every name is spelled in one way."
  }
}
