// A slow, plain version of grouping and picking, written from README.md and NOTES.md,
// and reports to try it on. It shares no code or table with the program.
import random
import ./affixes { Affixes }

const alike_rows: List<Text> = [
  "ሀሐኀ ሁሑኁ ሂሒኂ ሃሓኃ ሄሔኄ ህሕኅ ሆሖኆ ሗኋ",
  "ሰሠ ሱሡ ሲሢ ሳሣ ሴሤ ስሥ ሶሦ ሷሧ",
  "አዐ ኡዑ ኢዒ ኣዓ ኤዔ እዕ ኦዖ",
  "ጸፀ ጹፁ ጺፂ ጻፃ ጼፄ ጽፅ ጾፆ",
]

const alike_sets: List<List<Char>> = alike_rows.join(" ").words().map(set => set.char_list())

// The letters that the backtick steps `char` through, including itself.
pub fn alike(char: Char) -> List<Char> { alike_sets.first_where(set => set.has(char)) else [char] }

const wider_sets: List<List<Char>> = "ሀሃሐሓኀኃ አኣዐዓ".words().map(set => set.char_list())

// The letters that match `char` in a name, including itself.
pub fn matching(char: Char) -> List<Char> {
  wider_sets.first_where(set => set.has(char)) else alike(char)
}

// These only have to be right for the characters that the tests use.
pub fn is_letter(char: Char) -> Bool { char is 'ሀ'..='ፚ' | 'a'..='z' | 'A'..='Z' | '中' }

fn is_invisible(char: Char) -> Bool { char is '\u{200d}' | '\u{200e}' | '\u{fe0f}' }

fn is_gap(char: Char) -> Bool {
  not (is_letter(char) or is_invisible(char) or char == '\u{135f}')
}

// A word that starts at `start`, read as a prefix and a name.
pub data Use { start: Size, prefix: List<Char>, name: List<Char> }

pub fn uses_in(chars: [Char], affixes: Affixes) -> List<Use> {
  var found = List<Use>(), run_start: Size = 0
  for run in chars.split_where(char => is_gap(char)) {
    var word = copy run
    while word.first() is some(char) and not is_letter(char) { _ = word.remove(0) }
    start = run_start + run.size - word.size
    while word.last() is some(char) and is_invisible(char) { _ = word.pop() }
    for cut in 0..word.size - 1 {
      if cut == 0 or affixes.prefixes.any(prefix => prefix == word[..cut]) {
        found.push(Use { start, prefix: copy word[..cut], name: copy word[cut..] })
      }
    }

    run_start += run.size + 1
  }

  found
}

// The groups that should be listed, in order.
pub fn groups_in(chars: [Char], affixes: Affixes) -> List<List<Use>> {
  all = uses_in(chars, affixes)
    .group_by(found => found.name.map(char => matching(char)[0]))
    .values()
  all.filter(
    group => group.any(found => found.name != group[0].name)
      and not all.any(other => hides(other, group))
  )
}

fn hides(other: [Use], group: [Use]) -> Bool {
  group.all(found => other.any(rival => rival.start == found.start))
    and (other.size > group.size or other[0].name.size < group[0].name.size)
}

// The report once these uses have been given the spelling.
pub fn after_pick(chars: [Char], affixes: Affixes, picked: [Use], spelling: [Char]) -> List<Char> {
  var after = copy chars
  for found in picked {
    for at, char in spelling { after[found.start + found.prefix.size + at] = char }
  }

  // Whatever can be read as a prefix is put back.
  for found in uses_in(chars, affixes) {
    for at, char in found.prefix { after[found.start + at] = char }
  }

  after
}

// Half of the words have no prefix, and a few have one that's unlisted, or two.
const fronts: List<Text> = [
  "የ", "በ", "ለ", "ከ", "ወደ", "ስለ", "እንደ", "እስከ", "በየ", "ለየ", "ከየ", "የየ", "እነ", "በከ",
]

// These have each set of rows. Some differ by a vowel or a suffix, or begin like a prefix.
const names: List<Text> = [
  "ሐረር",
  "ሁረር",
  "ሐረርጌ",
  "ሐረር\u{200d}ጌ",
  "ሐረር\u{200e}ጌ",
  "ሐ",
  "ሚሴ",
  "ከሚሴ",
  "እንደርታ",
  "ርታ",
  "ስለሺ",
  "ፀሐይ",
  "ዓጼ",
  "ዕጼ",
  "ኋሷ",
  "ሶHIV",
]

const gaps: List<Text> = [
  " ",
  "፡",
  "። ",
  "\n",
  "\r\n",
  "\t",
  "-",
  "12",
  "፲",
  "» «",
  "▪\u{fe0f}",
  "\u{200d} \u{135f}",
]

// A report of up to ten words. It has few names and prefixes, so that words often match.
pub fn report(seed: u64) -> Text {
  var rng = random.new(seed), text = ""
  (first_name, first_front) = (rng.below(names.size), rng.below(fronts.size))
  for index in 0..2 + rng.below(9) {
    if index > 0 { text.add(gaps[rng.below(gaps.size)]) }
    front = if rng.below(2) == 0 { "" } else { fronts[(first_front + rng.below(3)) % fronts.size] }
    word = front + names[(first_name + rng.below(2)) % names.size]
    for char in word.chars {
      text.push_char(matching(char)[rng.below(matching(char).size)])
    }
  }

  text
}
