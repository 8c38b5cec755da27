// Gives the occurrences of a name one spelling.
import ./document { Document }
import ./groups { Letters, Occurrence, is_reading }
import ./sounds { sound_of }

// The occurrences are checked against the report as it is now, so a stale list can't damage it.
pub fn harmonize(
  edit document: Document,
  prefixes: [Letters],
  occurrences: [Occurrence],
  spelling: [Char],
) {
  require every found in occurrences {
    is_reading(document.chars, prefixes, found, spelling.map(char => sound_of(char)))
  }

  require every i in 1..occurrences.size { occurrences[i - 1].end <= occurrences[i].start }

  claim document.chars.size == old document.chars.size

  // Each occurrence has the spelling, and keeps its prefix.
  claim every found in occurrences {
    every at in found.name_start..found.end {
      document.chars[at] == spelling[at - found.name_start]
    }
  }

  claim every found in occurrences {
    every at in found.start..found.name_start { document.chars[at] == (old document.chars)[at] }
  }

  // Nothing outside those names changes.
  claim every at in 0..document.chars.size {
    document.chars[at] == (old document.chars)[at]
      or any found in occurrences { found.name_start <= at < found.end }
  }

  // Read aloud, the report is the same as before.
  claim every at in 0..document.chars.size {
    sound_of(document.chars[at]) == sound_of((old document.chars)[at])
  }

  for index, found in occurrences {
    invariant every done in 0..index { occurrences[done].end <= occurrences[index - 1].end }
    invariant every done in 0..index {
      every at in occurrences[done].name_start..occurrences[done].end {
        document.chars[at] == spelling[at - occurrences[done].name_start]
      }
    }

    if document.chars[found.name_start..found.end] != spelling {
      document.splice(found.name_start, found.end, spelling)
    }
  }
}
