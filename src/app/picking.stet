// Picking a spelling in the list of names.
part of app

// Gives the selected name the selected spelling, and goes on to the next name.
pub fn App.pick_spelling(edit self) {
  spec before = old @document.chars
  claim if old @screen is :review(shown)
      and shown.group() is some(selected)
      and selected.spellings.get(shown.highlighted()) is some(picked) {
    changes_only_the_name(before, @document.chars, @affixes, shown, selected, picked.letters)
      and respells_each_word(before, @document.chars, @affixes, shown, selected, picked.letters)
  } else {
    @document.chars == old @document.chars
  }

  claim @document.cursor == old @document.cursor

  edit review = @review() else return
  group = copy (review.group() else return)
  spelling = group.spellings[review.highlighted()].letters
  included = group.readings.filter(reading => not review.is_left_out(reading))
  @notice = describe_pick(@document.chars, @affixes, included, spelling)
  cursor = @document.cursor
  harmonize(edit @document, @affixes, included, spelling)

  // Only the included names changed, and none of those is left out.
  prove every reading in included {
    group.readings.has(reading) and not review.is_left_out(reading)
  }

  // Rebuilding the list doesn't touch the report, so the claim is settled here.
  prove changes_only_the_name(before, @document.chars, @affixes, review, group, spelling)

  @document.move_to(cursor)
  review.remember_pick(group, spelling)
  @rebuild_list(done: group)
}

// A character changes only into one that sounds the same. It's in the name of a word of the group
// that isn't left out, and in no listed prefix or suffix of that word.
spec fn changes_only_the_name(
  before: [Char],
  after: [Char],
  affixes: Affixes,
  review: Review,
  group: Group,
  spelling: [Char],
) -> Bool {
  after.size == before.size and every at in 0..before.size {
    after[at] == before[at]
      or sounds.sound_of(after[at]) == sounds.sound_of(before[at])
        and any reading in group.readings {
          reading.name_start <= at < reading.name_end
            and is_reading_of(before, affixes, reading, spelling.map(char => sounds.sound_of(char)))
            and not review.is_left_out(reading)
            and not is_in_prefix(before, affixes, reading.word(), at)
            and not is_in_suffix(before, affixes, reading.word(), at)
        }
  }
}

spec fn respells_each_word(
  before: [Char],
  after: [Char],
  affixes: Affixes,
  review: Review,
  group: Group,
  spelling: [Char],
) -> Bool {
  every reading in group.readings {
    review.is_left_out(reading) or every at in reading.name_start..reading.name_end {
      after.get(at) is some(now) and is_respelled(before, affixes, reading, spelling, at, now)
    }
  }
}

fn describe_pick(chars: [Char], affixes: Affixes, included: [Reading], spelling: [Char]) -> Notice {
  changed = included.count(
    reading => respelled(chars, affixes, reading, spelling)
      != chars[reading.name_start..reading.name_end]
  )
  by_prefix = included.count(reading => is_held_by_prefix(chars, affixes, reading, spelling))
  by_suffix = included.count(reading => is_held_by_suffix(chars, affixes, reading, spelling))

  var text = "{text_of(spelling)}: {changed.with_noun("word", "words")} respelled."
  if changed > 0 { text.add(" Ctrl-Z undoes it.") }
  if by_prefix > 0 {
    text.add(" {by_prefix.with_noun("word keeps", "words keep")} a listed prefix.")
  }

  if by_suffix > 0 {
    text.add(" {by_suffix.with_noun("word keeps", "words keep")} a listed suffix.")
  }

  if by_prefix + by_suffix == 0 { :info(text) } else { :warning(text) }
}
