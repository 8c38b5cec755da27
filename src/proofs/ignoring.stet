// Why ignoring a name takes just that name off the list.
part of ignoring

// Two names may share a word, but never a spelling. So the selected name owns all of its own
// spellings, and none of another's.
proof fn only_that_name_is_ignored(
  chars: [Char],
  affixes: Affixes,
  before: Ignored,
  selected: Group,
  after: Ignored,
  group: Group,
) {
  require groups_to_list(chars, affixes, before).has(selected),
    adds_spellings(chars, affixes, groups_to_list(chars, affixes, before), before, selected, after)

  claim groups_to_list(chars, affixes, after).has(group)
    == (groups_to_list(chars, affixes, before).has(group) and group != selected)

  listed = groups_to_list(chars, affixes, before)
  if group == selected {
    prove every spelling in selected.spellings {
      after.has_owner(spelling.letters, :ignored_name)
    } by {
      spelling_is_a_reading(chars, affixes, selected, spelling)
      prove every other in listed {
        every theirs in other.spellings {
          theirs.letters.map(char => sound_of(char)) == other.sound
        }
      } by {
        spelling_has_its_groups_sound(chars, affixes, other, theirs)
      }
    }
  } else if listed.has(group) {
    // Another listed name's spellings can only gain that name as an owner, and it isn't dealt with.
    prove every spelling in group.spellings { is_in_another(listed, selected, spelling.letters) }
    if not affixes.uses_suffixes { every_group_differs_while_off(chars, affixes, group) }
    prove every spelling in group.spellings {
      after.is_settled(chars, group, spelling.letters)
        == before.is_settled(chars, group, spelling.letters)
    } by {
      settled_by_an_owner(chars, before, group, spelling.letters)
    }

    prove not after.hides(chars, group)
  } else if find_groups(chars, affixes).has(group) {
    // A name that was hidden stays so, since no spelling loses an owner.
    prove before.hides(chars, group)
    prove every spelling in group.spellings {
      after.is_settled(chars, group, spelling.letters)
    } by {
      settled_by_an_owner(chars, before, group, spelling.letters)
    }
  }
}

proof fn settled_by_an_owner(chars: [Char], ignored: Ignored, group: Group, letters: Letters) {
  claim ignored.is_settled(chars, group, letters)
    == (ignored.has_owner(letters, :ignored_name)
      or (ignored.has_owner(letters, :other_name(uses_suffixes: false))
        and not differs_in_list(chars, group, uses_suffixes: false)))
}

proof fn spelling_has_its_groups_sound(
  chars: [Char],
  affixes: Affixes,
  group: Group,
  spelling: Spelling,
) {
  require find_groups(chars, affixes).has(group), group.spellings.has(spelling)

  claim spelling.letters.map(char => sound_of(char)) == group.sound

  prove any reading in group.readings { is_spelled(chars, reading, spelling.letters) }
}

proof fn spelling_is_a_reading(chars: [Char], affixes: Affixes, group: Group, spelling: Spelling) {
  require find_groups(chars, affixes).has(group), group.spellings.has(spelling)

  claim has_reading(chars, affixes, group, spelling.letters)

  prove every reading in group.readings { is_counted(chars, affixes.with_suffixes(), reading) } by {
    prove name_sound(chars, reading) == group.sound
  }
}

proof fn every_group_differs_while_off(chars: [Char], affixes: Affixes, group: Group) {
  require not affixes.uses_suffixes, find_groups(chars, affixes).has(group)

  claim differs_in_list(chars, group, uses_suffixes: false)

  prove every reading in group.readings { reading.has_no_suffix() }
  prove any reading in group.readings { is_spelled(chars, reading, group.spellings[0].letters) }
  prove any reading in group.readings { is_spelled(chars, reading, group.spellings[1].letters) }
}
