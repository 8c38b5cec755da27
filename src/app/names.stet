// What the officer can do in the list of names, apart from picking a spelling.
part of app

pub fn App.open_review(edit self) {
  @screen = :review(Review.new(@document.chars, @affixes, @ignored))
}

// Turns suffixes on or off, from the list of names.
pub fn App.switch_suffixes(edit self) {
  claim identical(@document, old @document)
  claim if old @screen is :review(_) {
    @affixes == Affixes { ..old @affixes, uses_suffixes: not old @affixes.uses_suffixes }
      and @screen is :review(now)
      and now.groups.value == groups_to_list(@document.chars, @affixes, @ignored)
  }

  :review(review) = edit @screen else return
  @affixes.uses_suffixes = not @affixes.uses_suffixes
  review.rebuild(@document.chars, @affixes, @ignored, done: none)
}

// Takes the selected name off the list, and goes on to the next name.
pub fn App.ignore_name(edit self) {
  claim identical(@document, old @document)
  claim if old @screen is :review(shown) and shown.group() is some(selected) {
    adds_spellings(@document.chars, @affixes, shown.groups.value, old @ignored, selected, @ignored)
  } else {
    identical(self, old self)
  }

  // That name leaves the list, no other does, and none joins it.
  claim if old @screen is :review(shown)
      and shown.groups.value == groups_to_list(@document.chars, @affixes, old @ignored)
      and shown.group() is some(selected) {
    @screen is :review(now) and every group: Group {
      now.groups.value.has(group) == (shown.groups.value.has(group) and group != selected)
    }
  }

  :review(review) = edit @screen else return
  group = copy (review.group() else return)
  @ignored.add(@document.chars, @affixes, review.groups.value, group)
  prove every other: Group {
    if review.groups.value == groups_to_list(@document.chars, @affixes, old @ignored) {
      groups_to_list(@document.chars, @affixes, @ignored).has(other)
        == (groups_to_list(@document.chars, @affixes, old @ignored).has(other) and other != group)
    }
  } by {
    only_that_name_is_ignored(@document.chars, @affixes, old @ignored, group, @ignored, other)
  }

  @notice = :info("{title_of(group)} is ignored. Press r to list it again.")
  review.rebuild(@document.chars, @affixes, @ignored, done: group)
}

pub fn App.list_ignored_again(edit self) {
  claim identical(@document, old @document)
  claim if old @screen is :review(_) and not (old @ignored).is_empty() {
    @ignored.is_empty()
      and @screen is :review(now)
      and now.groups.value == find_groups(@document.chars, @affixes)
  } else {
    identical(self, old self)
  }

  :review(review) = edit @screen else return
  if @ignored.is_empty() { return }
  @ignored = Ignored.new()
  review.rebuild(@document.chars, @affixes, @ignored, done: none)
}

pub fn App.go_to_word(edit self) {
  :review(review) = @screen else return
  group = review.group() else return
  @document.move_to(group.readings[review.row].end)
  @screen = :report
}
