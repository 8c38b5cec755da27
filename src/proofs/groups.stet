// Why dropping the covered groups hides no difference of spelling, and what ignoring relies on.
part of groups

proof fn clash_is_grouped(
  chars: [Char],
  affixes: Affixes,
  by_sound: BySound,
  groups: [Group],
  clash: Clash,
) {
  require is_settled(chars, affixes, by_sound, groups)
  require is_clash(chars, affixes, clash)
  require by_sound.get(clash.sound) is some(filed)
    and filed.has(clash.one)
    and filed.has(clash.other)

  claim is_grouped(chars, affixes, groups, clash.one.start, clash.other.start)

  difference_is_grouped(
    chars, affixes, by_sound, groups, clash.sound, clash.one.start, clash.other.start,
  )
}

// A group that's dropped has a rival that tells its words apart. That may be dropped too, but each
// rival outranks the last, so the chain ends in a group that's kept.
proof fn difference_is_grouped(
  chars: [Char],
  affixes: Affixes,
  by_sound: BySound,
  groups: [Group],
  sound: Letters,
  one: Size,
  other: Size,
) {
  require is_settled(chars, affixes, by_sound, groups)
  require by_sound.get(sound) is some(filed)
    and filed.size > 0
    and tells_apart(chars, affixes, filed, one, other)
  decreases (
    (1 << 56) - by_sound[sound].size,
    (1 << 56) - by_sound[sound][0].name_start,
    (1 << 56) - by_sound[sound][0].name_end,
    if by_sound[sound][0].is_merged { 1 } else { 0 },
  )

  claim is_grouped(chars, affixes, groups, one, other)

  occurrences = by_sound[sound]
  if by_sound.entry_list().first_where(entry => covers(chars, affixes, entry.value, occurrences))
      is some(rival) {
    difference_is_grouped(chars, affixes, by_sound, groups, rival.key, one, other)
  }
}

// `reread` has the rivals' reading of each of the occurrences.
proof fn difference_is_kept(
  chars: [Char],
  affixes: Affixes,
  occurrences: [Occurrence],
  reread: [Occurrence],
  rivals: [Occurrence],
  one_start: Size,
  other_start: Size,
) {
  require reread.size == occurrences.size
  require every at in 0..reread.size {
    rivals.has(reread[at]) and reread[at].start == occurrences[at].start
  }

  require every one in 0..reread.size {
    every other in 0..reread.size {
      if differ_among(chars, affixes, occurrences, occurrences[one], occurrences[other]) {
        differ_among(chars, affixes, reread, reread[one], reread[other])
      }
    }
  }

  claim if tells_apart(chars, affixes, occurrences, one_start, other_start) {
    tells_apart(chars, affixes, rivals, one_start, other_start)
  }
}

proof fn last_reading_counts(
  chars: [Char],
  affixes: Affixes,
  ways: [Occurrence],
  found: Occurrence,
) {
  require has_name(chars, affixes, found)
  require every way in ways { has_name(chars, affixes, way) and way.word() == found.word() }
  require every way: Occurrence {
    if has_name(chars, affixes, way) and way.word() == found.word() { ways.has(way) }
  }

  claim is_counted(chars, affixes, found) == not is_repeated(chars, ways, found)

  sound = name_sound(chars, found)
  prove every way in ways {
    is_reading(chars, affixes, way, sound) == has_same_sound(chars, found, way)
  }
}

spec fn is_settled(chars: [Char], affixes: Affixes, by_sound: BySound, groups: [Group]) -> Bool {
  every _, occurrences in by_sound {
    has_one_spelling(chars, occurrences)
      or has_rival(chars, affixes, by_sound, occurrences)
      or any group in groups { group.occurrences == occurrences }
  }
}

spec fn has_one_spelling(chars: [Char], occurrences: [Occurrence]) -> Bool {
  occurrences.size == 1 or any letters: Letters {
    every found in occurrences { is_spelled(chars, found, letters) }
  }
}

spec fn has_one_size(chars: [Char], occurrences: [Occurrence]) -> Bool {
  every found in occurrences {
    found.start <= found.name_start <= found.name_end <= found.end <= chars.size
      and found.name_end - found.name_start == occurrences[0].name_end - occurrences[0].name_start
  }
}

spec fn has_rival(
  chars: [Char],
  affixes: Affixes,
  by_sound: BySound,
  occurrences: [Occurrence],
) -> Bool {
  any _, rivals in by_sound { covers(chars, affixes, rivals, occurrences) }
}

spec fn covers(
  chars: [Char],
  affixes: Affixes,
  rivals: [Occurrence],
  occurrences: [Occurrence],
) -> Bool {
  rivals.size > 0
    and occurrences.size > 0
    and rank(rivals) > rank(occurrences)
    and keeps_differences(chars, affixes, rivals, occurrences)
}

spec fn keeps_differences(
  chars: [Char],
  affixes: Affixes,
  rivals: [Occurrence],
  occurrences: [Occurrence],
) -> Bool {
  every one: Size {
    every other: Size {
      if tells_apart(chars, affixes, occurrences, one, other) {
        tells_apart(chars, affixes, rivals, one, other)
      }
    }
  }
}

pub proof fn spelling_is_a_reading(
  chars: [Char],
  affixes: Affixes,
  group: Group,
  spelling: Spelling,
) {
  require find_groups(chars, affixes).has(group), group.spellings.has(spelling)

  claim has_reading(chars, affixes, group, spelling.letters)

  prove every found in group.occurrences { is_counted(chars, affixes.with_suffixes(), found) } by {
    prove is_use(chars, affixes, found, group.sound)
    prove name_sound(chars, found) == group.sound
  }
}

pub proof fn every_group_differs_while_off(chars: [Char], affixes: Affixes, group: Group) {
  require not affixes.uses_suffixes, find_groups(chars, affixes).has(group)

  claim differs_without_suffixes(chars, group)

  prove every found in group.occurrences { found.ending() == Ending { name_end: found.end } }
  prove any found in group.occurrences { is_spelled(chars, found, group.spellings[0].letters) }
  prove any found in group.occurrences { is_spelled(chars, found, group.spellings[1].letters) }
}
