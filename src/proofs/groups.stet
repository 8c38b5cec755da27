// Why dropping the covered groups hides no difference of spelling.
part of groups

proof fn clash_is_grouped(
  chars: [Char],
  affixes: Affixes,
  by_sound: BySound,
  groups: [Group],
  clash: Clash,
) {
  require is_settled(chars, affixes, by_sound, groups)
  require is_clash(chars, affixes, clash)
  require by_sound.get(clash.sound) is some(filed)
    and filed.has(clash.one)
    and filed.has(clash.other)

  claim is_grouped(chars, affixes, groups, clash.one.start, clash.other.start)

  difference_is_grouped(
    chars, affixes, by_sound, groups, clash.sound, clash.one.start, clash.other.start,
  )
}

// A group that's dropped has a rival that tells its words apart. That may be dropped too, but each
// rival outranks the last, so the chain ends in a group that's kept.
proof fn difference_is_grouped(
  chars: [Char],
  affixes: Affixes,
  by_sound: BySound,
  groups: [Group],
  sound: Letters,
  one: Size,
  other: Size,
) {
  require is_settled(chars, affixes, by_sound, groups)
  require by_sound.get(sound) is some(filed)
    and filed.size > 0
    and tells_apart(chars, affixes, filed, one, other)
  decreases (
    (1 << 56) - by_sound[sound].size,
    (1 << 56) - by_sound[sound][0].name_start,
    (1 << 56) - by_sound[sound][0].name_end,
    if by_sound[sound][0].is_merged { 1 } else { 0 },
  )

  claim is_grouped(chars, affixes, groups, one, other)

  readings = by_sound[sound]
  if by_sound.entry_list().first_where(entry => covers(chars, affixes, entry.value, readings))
      is some(rival) {
    difference_is_grouped(chars, affixes, by_sound, groups, rival.key, one, other)
  }
}

// `reread` has the rivals' reading of each word of `readings`.
proof fn difference_is_kept(
  chars: [Char],
  affixes: Affixes,
  readings: [Reading],
  reread: [Reading],
  rivals: [Reading],
  one_start: Size,
  other_start: Size,
) {
  require reread.size == readings.size
  require every at in 0..reread.size {
    rivals.has(reread[at]) and reread[at].start == readings[at].start
  }

  require every one in 0..reread.size {
    every other in 0..reread.size {
      if differ_among(chars, affixes, readings, readings[one], readings[other]) {
        differ_among(chars, affixes, reread, reread[one], reread[other])
      }
    }
  }

  claim if tells_apart(chars, affixes, readings, one_start, other_start) {
    tells_apart(chars, affixes, rivals, one_start, other_start)
  }
}

spec fn is_settled(chars: [Char], affixes: Affixes, by_sound: BySound, groups: [Group]) -> Bool {
  every _, readings in by_sound {
    has_one_spelling(chars, readings)
      or has_rival(chars, affixes, by_sound, readings)
      or any group in groups { group.readings == readings }
  }
}

spec fn has_one_spelling(chars: [Char], readings: [Reading]) -> Bool {
  readings.size == 1 or any letters: Letters {
    every reading in readings { is_spelled(chars, reading, letters) }
  }
}

spec fn has_one_size(chars: [Char], readings: [Reading]) -> Bool {
  every reading in readings {
    reading.start <= reading.name_start <= reading.name_end <= reading.end <= chars.size
      and reading.name_end - reading.name_start == readings[0].name_end - readings[0].name_start
  }
}

spec fn has_rival(chars: [Char], affixes: Affixes, by_sound: BySound, readings: [Reading]) -> Bool {
  any _, rivals in by_sound { covers(chars, affixes, rivals, readings) }
}

spec fn covers(chars: [Char], affixes: Affixes, rivals: [Reading], readings: [Reading]) -> Bool {
  rivals.size > 0
    and readings.size > 0
    and rank(rivals) > rank(readings)
    and keeps_differences(chars, affixes, rivals, readings)
}

spec fn keeps_differences(
  chars: [Char],
  affixes: Affixes,
  rivals: [Reading],
  readings: [Reading],
) -> Bool {
  every one: Size {
    every other: Size {
      if tells_apart(chars, affixes, readings, one, other) {
        tells_apart(chars, affixes, rivals, one, other)
      }
    }
  }
}
