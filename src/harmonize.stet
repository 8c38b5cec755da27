// Gives the occurrences of a name one spelling.
import ./affixes { Affixes }
import ./document { Document }
import ./groups { Letters, Occurrence, is_in_prefix, is_reading, prefix_end }
import ./sounds { sound_of }

// The occurrences are checked against the report as it is now, so a stale list can't damage it.
pub fn harmonize(
  edit document: Document,
  affixes: Affixes,
  occurrences: [Occurrence],
  spelling: [Char],
) {
  require every found in occurrences {
    is_reading(document.chars, affixes, found, spelling.map(char => sound_of(char)))
  }

  require every i in 1..occurrences.size { occurrences[i - 1].end <= occurrences[i].start }

  claim document.chars.size == old document.chars.size

  // Each occurrence has the spelling, and keeps any listed prefix that its word begins with, even
  // if it was read as having none.
  claim every found in occurrences {
    every at in found.name_start..found.end {
      document.chars[at]
        == if is_in_prefix(old document.chars, affixes, found, at) {
          (old document.chars)[at]
        } else {
          spelling[at - found.name_start]
        }
    }
  }

  claim every found in occurrences {
    every at in found.start..found.name_start { document.chars[at] == (old document.chars)[at] }
  }

  // Nothing outside those names changes.
  claim every at in 0..document.chars.size {
    document.chars[at] == (old document.chars)[at]
      or any found in occurrences { found.name_start <= at < found.end }
  }

  // Read aloud, the report is the same as before.
  claim every at in 0..document.chars.size {
    sound_of(document.chars[at]) == sound_of((old document.chars)[at])
  }

  names = occurrences.map(found => respelled(document.chars, affixes, found, spelling))
  for index, found in occurrences {
    invariant every done in 0..index { occurrences[done].end <= occurrences[index - 1].end }
    invariant every done in 0..index {
      every at in occurrences[done].name_start..occurrences[done].end {
        document.chars[at] == names[done][at - occurrences[done].name_start]
      }
    }

    if document.chars[found.name_start..found.end] != names[index] {
      document.splice(found.name_start, found.end, names[index])
    }
  }
}

// What an occurrence's name becomes. ስለሐረር and ሥለሀረር match only as whole words, but the first one's
// ስለ may be a prefix all the same, so it stays.
pub fn respelled(chars: [Char], affixes: Affixes, found: Occurrence, spelling: [Char]) -> Letters {
  require found.start <= found.name_start
    and found.name_start + spelling.size == found.end <= chars.size

  claim result.size == spelling.size
  claim every at in found.name_start..found.end {
    result[at - found.name_start]
      == if is_in_prefix(chars, affixes, found, at) {
        chars[at]
      } else {
        spelling[at - found.name_start]
      }
  }

  kept_end = max(found.name_start, prefix_end(chars, affixes, found))
  chars[found.name_start..kept_end] + spelling[kept_end - found.name_start..]
}
