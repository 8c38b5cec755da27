// What the officer can do in the list of names, apart from picking a spelling.
part of app

pub fn App.open_review(edit self) {
  @screen = :review(Review.new(@document.chars, @affixes, @ignored))
}

// Returns none unless the list is open.
pub fn App.review(self) -> edit Review? {
  :review(review) = edit @screen else return none
  review
}

// Each action that changes which names are listed ends with this. It selects the next name after
// `done`, or the first name if that's none.
fn App.rebuild_list(edit self, done: Group?) {
  :review(review) = edit @screen else panic("only the list's own actions rebuild it")
  review.rebuild(@document.chars, @affixes, @ignored, done)
}

spec fn App.is_list_current(self) -> Bool {
  @screen is :review(review)
    and review.groups.value == groups_to_list(@document.chars, @affixes, @ignored)
}

pub fn App.switch_suffixes(edit self) {
  claim identical(@document, old @document)
  claim if old @screen is :review(_) {
    @affixes == Affixes { ..old @affixes, uses_suffixes: not old @affixes.uses_suffixes }
      and @is_list_current()
  }

  if @review() is none { return }
  @affixes.uses_suffixes = not @affixes.uses_suffixes
  @rebuild_list(done: none)
}

// Takes the selected name off the list, and goes on to the next name.
pub fn App.ignore_name(edit self) {
  claim identical(@document, old @document)
  claim ignores_the_selected_name(old self, self)
  claim if (old self).is_list_current() { drops_just_the_selected_name(old self, self) }

  review = @review() else return
  group = copy (review.group() else return)
  @ignored.add(@document.chars, @affixes, review.groups.value, group)
  @notice = :info("{title_of(group)} is ignored. Press r to list it again.")
  @rebuild_list(done: group)
}

pub fn App.list_ignored_again(edit self) {
  claim identical(@document, old @document)
  claim if old @screen is :review(_) and not (old @ignored).is_empty() {
    @ignored.is_empty()
      and @screen is :review(now)
      and now.groups.value == find_groups(@document.chars, @affixes)
  } else {
    identical(self, old self)
  }

  if @review() is none or @ignored.is_empty() { return }
  @ignored = Ignored.new()
  @rebuild_list(done: none)
}

pub fn App.go_to_word(edit self) {
  review = @review() else return
  group = review.group() else return
  @document.move_to(group.readings[review.row].end)
  @screen = :report
}

// Its spellings are recorded. With no name selected, nothing changes.
spec fn ignores_the_selected_name(before: App, after: App) -> Bool {
  if before.screen is :review(shown) and shown.group() is some(selected) {
    listed = shown.groups.value
    adds_spellings(
      after.document.chars, after.affixes, listed, before.ignored, selected, after.ignored,
    )
  } else {
    identical(after, before)
  }
}

// That name leaves the list, no other does, and none joins it.
spec fn drops_just_the_selected_name(before: App, after: App) -> Bool {
  if before.screen is :review(shown) and shown.group() is some(selected) {
    after.screen is :review(now) and every group: Group {
      now.groups.value.has(group) == (shown.groups.value.has(group) and group != selected)
    }
  }
}
