// The officer's way through the names that are spelled in more than one way.
import ./affixes { Affixes }
import ./encoding { text_of }
import ./groups { Group }
import ./harmonize { respelled }
import ./ignoring { Ignored, groups_to_list }
import ./letters { Letters }
import ./listing { Listing }
import ./readings { Reading }

pub type Review {
  pub readonly groups: Frozen<List<Group>>,
  pub readonly summary: Text,  // kept because it's slow to work out, and an empty list shows it
  pub readonly selected: Size = 0,
  pub row: Size = 0,  // the selected word
  // The selected name's spelling that she chose with the arrows, if she has.
  chosen: Letters? = none,
  // Where the words start that only sound like a name, and that she wants left as they are.
  left_out: Set<Size> = Set(),
  // The spelling that she last picked for each sound. A name stays listed if a word was left out.
  picks: Map<Letters, Letters> = Map(),
}

pub fn Review.new(chars: [Char], affixes: Affixes, ignored: Ignored) -> Review {
  claim result.groups.value == groups_to_list(chars, affixes, ignored)

  listing = Listing.new(chars, affixes, ignored)
  summary = listing.summary(chars, affixes, ignored)
  Review { groups: Frozen.of(listing.groups), summary }
}

// A name as the list shows it, such as ሐረር / ሀረር.
pub fn title_of(group: Group) -> Text {
  group.spellings.map(spelling => text_of(spelling.letters)).join(" / ")
}

// Rebuilds the list, for a report whose words are where they were. It selects the next name after
// `done`, or the first name if that's none.
pub fn Review.rebuild(edit self, chars: [Char], affixes: Affixes, ignored: Ignored, done: Group?) {
  claim @groups.value == groups_to_list(chars, affixes, ignored)
  claim every reading: Reading { @is_left_out(reading) == (old self).is_left_out(reading) }

  @list_names(chars, affixes, ignored)
  @start_on(if done is some(group) { @index_after(group) } else { 0 })
}

// Rebuilds the list after an undo or a redo that moved none of the first `unmoved` characters.
pub fn Review.follow_undo(
  edit self,
  chars: [Char],
  affixes: Affixes,
  ignored: Ignored,
  unmoved: Size,
) {
  claim @groups.value == groups_to_list(chars, affixes, ignored)
  claim every reading: Reading {
    @is_left_out(reading) == ((old self).is_left_out(reading) and reading.start < unmoved)
  }

  // The spelling that she chose stays chosen, if the name that's now selected has it.
  claim if old @chosen is some(letters)
      and @group() is some(group)
      and group.spellings.any(spelling => spelling.letters == letters) {
    @chosen == some(letters) and group.spellings.get(@highlighted())?.letters == some(letters)
  }

  @left_out.retain(start => start < unmoved)
  @list_names(chars, affixes, ignored)
  (@selected, @row) = (min(@selected, @last_index()), 0)

  // Two names never share a spelling, so one that has it is the same name.
  if @position_of(@chosen) is none { @chosen = none }
}

fn Review.list_names(edit self, chars: [Char], affixes: Affixes, ignored: Ignored) {
  fresh = Review.new(chars, affixes, ignored)
  (@groups, @summary) = (fresh.groups, fresh.summary)
}

// Returns none once no name is listed.
pub fn Review.group(self) -> read Group? { @groups.value.get(@selected) }

pub fn Review.select(edit self, index: Size) {
  if index != @selected { @start_on(index) }
}

fn Review.start_on(edit self, index: Size) { (@selected, @row, @chosen) = (index, 0, none) }

// Which of the selected name's spellings Enter would pick. Unless she has chosen one, it's the one
// that she last picked, so that another Enter doesn't reverse that, or else the commonest.
pub fn Review.highlighted(self) -> Size {
  group = @group() else return 0
  @position_of(@chosen) else @position_of(@picks.get(group.sound)) else 0
}

// Where this is among the selected name's spellings.
fn Review.position_of(self, letters: Letters?) -> Size? {
  (try @group()).spellings.find_where(spelling => some(spelling.letters) == letters)
}

pub fn Review.remember_pick(edit self, group: Group, spelling: [Char]) {
  @picks[group.sound] = spelling
}

// The next name in the report after this one, or else the last. It goes by the report and not by
// the list, since a pick can leave its own name listed, and add or remove earlier ones.
fn Review.index_after(self, done: Group) -> Size {
  @groups.value.find_where(group => first_place(group) > first_place(done)) else @last_index()
}

fn Review.last_index(self) -> Size { max(@groups.value.size - 1, 0) }

// Two names can start at the same letter, and then the one with the shorter suffix is listed first.
fn first_place(group: Group) -> (Size, Int, Bool) {
  first = group.readings[0]
  (first.name_start, first.end - first.name_end, first.is_merged)
}

pub fn Review.step_spelling(edit self, distance: Int) {
  group = @group() else return
  at = (@highlighted() + distance).floor_mod(group.spellings.size)
  @chosen = copy group.spellings[at].letters
}

pub fn Review.is_left_out(self, reading: Reading) -> Bool { @left_out.has(reading.start) }

pub fn Review.toggle_left_out(edit self, reading: Reading) {
  // It's the word that's left out, in every group that has it.
  claim every other: Reading {
    (@is_left_out(other) != (old self).is_left_out(other)) == (other.start == reading.start)
  }

  if @is_left_out(reading) {
    _ = @left_out.swap_remove(reading.start)
  } else {
    @left_out.add(reading.start)
  }
}

// What picking this spelling would make of that reading's name, or none if it would stay.
pub fn Review.new_name(
  self,
  chars: [Char],
  affixes: Affixes,
  reading: Reading,
  spelling: [Char],
) -> Letters? {
  if @is_left_out(reading) { return none }
  name = respelled(chars, affixes, reading, spelling)
  if name == chars[reading.name_start..reading.name_end] { none } else { name }
}
