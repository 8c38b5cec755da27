// Which groups are hidden, because another shows all that they would.
part of groups

// Whether another reading gathers all of these words, outranks them, and loses no difference.
fn is_covered(chars: [Char], affixes: Affixes, by_sound: BySound, readings: [Reading]) -> Bool {
  proved require has_only_counted(chars, affixes, by_sound), has_one_size(chars, readings)

  claim if result { has_rival(chars, affixes, by_sound, readings) }

  first = readings[0]
  for other in readings_of(chars, affixes, first.word()) {
    if other == first { continue }
    rivals = by_sound.get(name_sound(chars, other)) else panic("every reading has been filed")
    if rank(rivals) > rank(readings) and can_stand_for(chars, affixes, rivals, readings) {
      return true
    }
  }

  false
}

// Whether the rivals have all of these words, and tell apart any two that differ here. They may not
// if two listed suffixes sound the same: ዮሐንስ and ዮሐንሥ would both be ዮሐን.
fn can_stand_for(chars: [Char], affixes: Affixes, rivals: [Reading], readings: [Reading]) -> Bool {
  proved require has_one_size(chars, rivals), has_one_size(chars, readings)

  claim if result { keeps_differences(chars, affixes, rivals, readings) }

  var reread = List<Reading>()
  for done, reading in readings {
    invariant reread.size == done
    invariant every at in 0..done {
      rivals.has(reread[at]) and reread[at].start == readings[at].start
    }

    reread.push(find_word(rivals, reading.start) else return false)
  }

  names = past_prefixes(chars, affixes, readings)
  rival_names = past_prefixes(chars, affixes, reread)
  if not determines(rival_names, names) { return false }
  prove every one: Size {
    every other: Size {
      if tells_apart(chars, affixes, readings, one, other) {
        tells_apart(chars, affixes, rivals, one, other)
      }
    }
  } by {
    difference_is_kept(chars, affixes, readings, reread, rivals, one, other)
  }

  true
}

// The names, without any letters that are in a listed prefix of every one of these words.
fn past_prefixes(chars: [Char], affixes: Affixes, readings: [Reading]) -> List<Letters> {
  proved require has_one_size(chars, readings)

  claim result.size == readings.size
  claim every one in 0..result.size {
    every other in 0..result.size {
      (result[one] != result[other])
        == differ_among(chars, affixes, readings, readings[one], readings[other])
    }
  }

  skipped = shared_prefix_size(chars, affixes, readings)
  readings.map(reading => copy name_of(chars, reading)[skipped..])
}

fn shared_prefix_size(chars: [Char], affixes: Affixes, readings: [Reading]) -> Size {
  proved require has_one_size(chars, readings)

  claim every reading in readings {
    reading.name_start + result <= reading.name_end
      and every at in 0..reading.name_end - reading.name_start {
        is_in_every_prefix(chars, affixes, readings, at) == (at < result)
      }
  }

  first = readings.first() else return 0
  var size: Size = first.name_end - first.name_start
  for done, reading in readings {
    invariant size <= first.name_end - first.name_start
    invariant every seen in readings[..done] {
      every at in 0..size {
        is_in_prefix(chars, affixes, seen.word(), seen.name_start + at)
      }
    }

    invariant every at in size..first.name_end - first.name_start {
      not is_in_every_prefix(chars, affixes, readings, at)
    }

    size = min(size, max(prefix_end(chars, affixes, reading.word()) - reading.name_start, 0))
  }

  size
}

// Whether equal keys always go with equal values.
fn determines(keys: [Letters], values: [Letters]) -> Bool {
  require keys.size == values.size

  claim if result {
    every one in 0..keys.size {
      every other in 0..keys.size { keys[one] != keys[other] or values[one] == values[other] }
    }
  }

  var first_at = Map<Letters, Size>()
  for at, key in keys {
    invariant every done in 0..at {
      first_at.get(keys[done]) is some(first)
        and first < values.size
        and values[first] == values[done]
    }

    if values[first_at.get_or_insert(key, at)] != values[at] { return false }
  }

  true
}

// Of two groups with the same words, the one that takes the longer prefix from the first word ranks
// higher, and then the one whose suffix takes less of it.
fn rank(readings: [Reading]) -> (Size, Size, Size, Bool) {
  first = readings[0]
  (readings.size, first.name_start, first.name_end, not first.is_merged)
}

fn find_word(readings: [Reading], start: Size) -> Reading? {
  reading = try readings.get(readings.partition_point(earlier => earlier.start < start))
  if reading.start == start { reading } else { none }
}
