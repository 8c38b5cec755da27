// Counts the spellings of one name.
import ./letters { Letters }
import ./readings { Reading, is_spelled, name_of }

pub data Spelling { letters: Letters, count: Size }

// These are just the spellings that are used, each once and with its count, the commonest first.
pub spec fn lists_spellings(chars: [Char], readings: [Reading], spellings: [Spelling]) -> Bool {
  (every reading in readings {
    any spelling in spellings { is_spelled(chars, reading, spelling.letters) }
  })
    and (every spelling in spellings {
      spelling.count > 0
        and spelling.count
          == readings.count(reading => is_spelled(chars, reading, spelling.letters))
    })
    and every later in 0..spellings.size {
      every earlier in 0..later {
        spellings[earlier].letters != spellings[later].letters
          and spellings[earlier].count >= spellings[later].count
      }
    }
}

pub fn count_spellings(chars: [Char], readings: [Reading]) -> List<Spelling> {
  claim lists_spellings(chars, readings, result)

  var counts = Map<Letters, Int>()
  for done, reading in readings {
    invariant every _, count in counts { 0 < count <= done }
    invariant every letters: Letters {
      (counts.get(letters) else 0)
        == readings[..done].count(seen => is_spelled(chars, seen, letters))
    }

    invariant every seen in readings[..done] {
      seen.name_start <= seen.name_end <= chars.size and counts.has(name_of(chars, seen))
    }

    counts.increment(name_of(chars, reading))
  }

  counts.map((letters, count) => Spelling { letters, count }).sorted_by(spelling => -spelling.count)
}
