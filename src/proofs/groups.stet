// Why dropping the covered groups hides no difference of spelling.
part of groups

// A group that's dropped has a rival with all of its words. That may be dropped too, but each rival
// outranks the last, so the chain ends in a group that's kept.
proof fn clash_is_grouped(
  chars: [Char],
  affixes: Affixes,
  by_sound: BySound,
  groups: [Group],
  clash: Clash,
) {
  require has_only_readings(chars, affixes, by_sound)
  require every sound, occurrences in by_sound {
    has_one_spelling(chars, occurrences)
      or has_rival(by_sound, sound.size, occurrences)
      or any group in groups { group.occurrences == occurrences }
  }

  require is_clash(chars, affixes, clash)
  require by_sound.get(clash.sound) is some(filed)
    and filed.has(clash.one)
    and filed.has(clash.other)
  decreases ((1 << 56) - by_sound[clash.sound].size, clash.sound.size)

  claim is_grouped(groups, clash.one.start, clash.other.start)

  occurrences = by_sound[clash.sound]

  if by_sound.entry_list()
        .first_where(entry => covers(entry.key.size, entry.value, clash.sound.size, occurrences))
      is some(rival) {
    if rival.value.first_where(found => found.start == clash.one.start) is some(one)
        and rival.value.first_where(found => found.start == clash.other.start) is some(other) {
      next = Clash { one, other, sound: rival.key, from_end: clash.from_end }
      clash_is_in_every_reading(chars, affixes, clash, next)
      clash_is_grouped(chars, affixes, by_sound, groups, next)
    }
  }
}

proof fn clash_is_in_every_reading(chars: [Char], affixes: Affixes, clash: Clash, next: Clash) {
  require is_clash(chars, affixes, clash), next.from_end == clash.from_end, next.sound.size >= 2
  require next.one.start == clash.one.start, is_reading(chars, affixes, next.one, next.sound)
  require next.other.start == clash.other.start, is_reading(chars, affixes, next.other, next.sound)

  claim is_clash(chars, affixes, next)

  prove next.one.end == clash.one.end and next.other.end == clash.other.end
}

spec fn has_one_spelling(chars: [Char], occurrences: [Occurrence]) -> Bool {
  any letters: Letters {
    every found in occurrences { is_spelled(chars, found, letters) }
  }
}

spec fn has_rival(by_sound: BySound, name_size: Int, occurrences: [Occurrence]) -> Bool {
  any sound, rivals in by_sound { covers(sound.size, rivals, name_size, occurrences) }
}

spec fn covers(
  rival_name_size: Int,
  rivals: [Occurrence],
  name_size: Int,
  occurrences: [Occurrence],
) -> Bool {
  (rivals.size > occurrences.size
      or (rivals.size == occurrences.size and rival_name_size < name_size))
    and every found in occurrences {
      any rival in rivals { rival.start == found.start }
    }
}
