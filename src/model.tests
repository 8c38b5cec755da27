// A slow, plain version of grouping and picking, written from README.md and NOTES.md,
// and reports to try it on. It shares no code or table with the program.
import random
import ./affixes { Affixes }

const alike_rows: List<Text> = [
  "ሀሐኀ ሁሑኁ ሂሒኂ ሃሓኃ ሄሔኄ ህሕኅ ሆሖኆ ሗኋ",
  "ሰሠ ሱሡ ሲሢ ሳሣ ሴሤ ስሥ ሶሦ ሷሧ",
  "አዐ ኡዑ ኢዒ ኣዓ ኤዔ እዕ ኦዖ",
  "ጸፀ ጹፁ ጺፂ ጻፃ ጼፄ ጽፅ ጾፆ",
]

const alike_sets: List<List<Char>> = alike_rows.join(" ").words().map(set => set.char_list())

// The letters that the backtick steps `char` through, including itself.
pub fn alike(char: Char) -> List<Char> { alike_sets.first_where(set => set.has(char)) else [char] }

const wider_sets: List<List<Char>> = "ሀሃሐሓኀኃ አኣዐዓ".words().map(set => set.char_list())

// The letters that match `char` in a name, including itself.
pub fn matching(char: Char) -> List<Char> {
  wider_sets.first_where(set => set.has(char)) else alike(char)
}

// These only have to be right for the characters that the tests use.
pub fn is_letter(char: Char) -> Bool { char is 'ሀ'..='ፚ' | 'a'..='z' | 'A'..='Z' | '中' }

fn is_invisible(char: Char) -> Bool { char is '\u{200d}' | '\u{200e}' | '\u{fe0f}' }

pub fn is_gap(char: Char) -> Bool {
  not (is_letter(char) or is_invisible(char) or char == '\u{135f}')
}

pub fn word_count(chars: [Char]) -> Size {
  chars.split_where(char => is_gap(char)).count(run => run.any(char => is_letter(char)))
}

// The second, seventh and sixth forms of each row that the tests merge a suffix with.
const merging_rows: List<List<Char>> =
  "ሁሆህ ሑሖሕ ኁኆኅ ሱሶስ ሡሦሥ ኡኦእ ዑዖዕ ጹጾጽ ፁፆፅ ሩሮር ቁቆቅ ዩዮይ".words().map(row => row.char_list())

// A word that starts at `start`, read as a prefix, a name and a suffix as the list spells it.
pub data Reading { start: Size, prefix: List<Char>, name: List<Char>, suffix: List<Char> = [] }

fn merges(suffix: [Char]) -> Bool { suffix.first() is some('ኡ' | 'ኦ') }

// Writes a name with its suffix.
fn joined(name: [Char], suffix: [Char]) -> List<Char>? {
  if not merges(suffix) { return name + suffix }
  row = try merging_rows.first_where(forms => forms[2] == name[name.size - 1])
  name[..name.size - 1] + [if suffix[0] == 'ኡ' { row[0] } else { row[1] }] + suffix[1..]
}

// The name that's written as `text` when it has this suffix.
fn name_before(text: [Char], suffix: [Char]) -> List<Char>? {
  size = text.size - suffix.size + if merges(suffix) { 1 } else { 0 }
  if size < 3 or text[..size].count(char => is_letter(char)) < 3 { return none }
  var name = copy text[..size]
  if merges(suffix) {
    name[size - 1] = (try merging_rows.first_where(forms => forms.has(text[size - 1])))[2]
  }

  if (try joined(name, suffix)) == text { name } else { none }
}

pub fn readings_in(chars: [Char], affixes: Affixes) -> List<Reading> {
  var readings = List<Reading>(), run_start: Size = 0
  for run in chars.split_where(char => is_gap(char)) {
    var word = copy run
    while word.first() is some(char) and not is_letter(char) { _ = word.remove(0) }
    start = run_start + run.size - word.size
    while word.last() is some(char) and is_invisible(char) { _ = word.pop() }
    for cut in 0..word.size - 1 {
      if cut == 0 or affixes.prefixes.any(prefix => prefix == word[..cut]) {
        whole = Reading { start, prefix: copy word[..cut], name: copy word[cut..] }
        readings.push(whole)
        for suffix in affixes.suffixes.sorted_by(listed => half_letters(listed)) {
          if affixes.uses_suffixes and name_before(whole.name, suffix) is some(name) {
            readings.push(Reading { ..whole, name, suffix })
          }
        }
      }
    }

    run_start += run.size + 1
  }

  readings
}

// A word that has a name in two places counts once, with the longer prefix.
pub fn counted_readings(chars: [Char], affixes: Affixes) -> List<Reading> {
  readings = readings_in(chars, affixes)
  readings.filter(reading => not readings.any(other => {
    other.start == reading.start
      and other.prefix.size > reading.prefix.size
      and sound(other) == sound(reading)
  }))
}

// The groups that should be listed, in order.
pub fn groups_in(chars: [Char], affixes: Affixes) -> List<List<Reading>> {
  all = counted_readings(chars, affixes).group_by(reading => sound(reading)).values()
  all.filter(
    group => group.any(reading => reading.name != group[0].name)
      and not all.any(
        other => outranks(other, group) and not loses_difference(affixes, other, group)
      )
  )
}

// A reading of a word of an ignored name. If another name in the list was spelled so too,
// `other_list` has the affixes of that list.
pub data Shown { name: List<Char>, other_list: Affixes? }

// Every reading of the words of this group, with suffixes on and off.
pub fn rereadings(chars: [Char], affixes: Affixes, group: [Reading]) -> List<Reading> {
  [false, true]
    .flat_map(uses_suffixes => counted_readings(chars, Affixes { ..affixes, uses_suffixes }))
    .filter(other => group.any(reading => reading.start == other.start))
}

// What counts as shown once the name at `selected` in the list is ignored.
pub fn shown_by_ignoring(
  chars: [Char],
  affixes: Affixes,
  seen: [Shown],
  selected: Size,
) -> List<Shown> {
  var others = listed_in(chars, affixes, seen)
  group = others.remove(selected)
  rereadings(chars, affixes, group).map(reading => {
    is_shared = others.any(other => other.any(theirs => theirs.name == reading.name))
    Shown { name: reading.name, other_list: if is_shared { affixes } else { none } }
  })
}

// Every spelling has been shown. One that another listed name had counts only while that list would
// find the name spelled in one way.
fn is_ignored(chars: [Char], group: [Reading], seen: [Shown]) -> Bool {
  group.all(reading => seen.any(shown => {
    if shown.name != reading.name { return false }
    affixes = shown.other_list else return true
    there = counted_readings(chars, affixes).filter(other => sound(other) == sound(reading))
    there.all(other => other.name == there[0].name)
  }))
}

pub fn listed_in(chars: [Char], affixes: Affixes, seen: [Shown]) -> List<List<Reading>> {
  groups_in(chars, affixes).filter(group => not is_ignored(chars, group, seen))
}

// How the sentence begins that counts the names, or stands in for an empty list.
pub fn summary(chars: [Char], affixes: Affixes, seen: [Shown]) -> Text {
  count = listed_in(chars, affixes, seen).size
  if count > 0 { return "{count} name" }
  switched_on = Affixes { ..affixes, uses_suffixes: true }
  if not listed_in(chars, switched_on, seen).is_empty() { return "Some names" }
  all = groups_in(chars, affixes) + groups_in(chars, switched_on)
  if all.any(group => is_ignored(chars, group, seen)) { "Every other name" } else { "Every name" }
}

pub fn sound(reading: Reading) -> List<Char> { reading.name.map(char => matching(char)[0]) }

fn outranks(other: [Reading], group: [Reading]) -> Bool {
  if not group.all(reading => other.any(rival => rival.start == reading.start)) { return false }
  if other.size > group.size { return true }
  if other[0].prefix != group[0].prefix { return other[0].prefix.size > group[0].prefix.size }
  half_letters(other[0].suffix) < half_letters(group[0].suffix)
}

// Whether `other` spells two words alike that `group` doesn't. That's no matter with suffixes off.
fn loses_difference(affixes: Affixes, other: [Reading], group: [Reading]) -> Bool {
  reread = other.filter(rival => group.any(reading => reading.start == rival.start))
  (here, there) = (past_prefixes(affixes, group), past_prefixes(affixes, reread))
  affixes.uses_suffixes and any one in 0..group.size {
    any two in 0..one { here[one] != here[two] and there[one] == there[two] }
  }
}

fn past_prefixes(affixes: Affixes, group: [Reading]) -> List<List<Char>> {
  var skipped = group[0].name.size
  for reading in group {
    word =
      reading.prefix + (joined(reading.name, reading.suffix) else panic("it was read from a word"))
    readings = readings_in(word, affixes)
    skipped = min(skipped, readings[readings.size - 1].prefix.size - reading.prefix.size)
  }

  group.map(reading => copy reading.name[skipped..])
}

fn half_letters(suffix: [Char]) -> Int {
  2 * suffix.size - if merges(suffix) { 1 } else { 0 }
}

// The report once these readings have been given the spelling.
pub fn after_pick(
  chars: [Char],
  affixes: Affixes,
  picked: [Reading],
  spelling: [Char],
) -> List<Char> {
  var after = copy chars
  for reading in picked {
    written = joined(spelling, reading.suffix) else panic("the name took this suffix before")
    for at, char in written { after[reading.start + reading.prefix.size + at] = char }
  }

  // Whatever can be read as a prefix or a suffix is put back.
  for reading in readings_in(chars, affixes) {
    for at, char in reading.prefix { after[reading.start + at] = char }
    name_end = reading.start + reading.prefix.size + reading.name.size
    whole_letters = if merges(reading.suffix) { reading.suffix[1..] } else { reading.suffix[..] }
    for at, char in whole_letters { after[name_end + at] = char }
  }

  after
}

// Half of the words have no prefix, and a few have one that's unlisted, or two.
const fronts: List<Text> = [
  "የ", "በ", "ለ", "ከ", "ወደ", "ስለ", "እንደ", "እስከ", "በየ", "ለየ", "ከየ", "የየ", "እነ", "በከ",
]

// These have each set of rows. Some differ by a vowel or a suffix, or begin like a prefix.
const plain_names: List<Text> = [
  "ሐረር",
  "ሁረር",
  "ሐረርጌ",
  "ሐረር\u{200d}ጌ",
  "ሐረር\u{200e}ጌ",
  "ሐ",
  "ሚሴ",
  "ከሚሴ",
  "እንደርታ",
  "ርታ",
  "ስለሺ",
  "ፀሐይ",
  "ዓጼ",
  "ዕጼ",
  "ኋሷ",
  "ሶHIV",
]

const gaps: List<Text> = [
  " ",
  "፡",
  "። ",
  "\n",
  "\r\n",
  "\t",
  "-",
  "12",
  "፲",
  "» «",
  "▪\u{fe0f}",
  "\u{200d} \u{135f}",
]

// Some of these end in a row that sounds like another, end like a suffix, or repeat themselves.
const names_for_suffixes: List<Text> =
  "ንጉሥ ሐይቅ ዮሐንስ ዮሐን ሆሳዕና ዓለም ዓለ ዓለ\u{135f} ስለሺ ገጽ ስስስ ስስስስ ብጹዕ".words().map(name => copy name)

// Most are usual suffixes. A few are unlisted, or are in `own_affixes`.
const backs: List<List<Char>> =
  "ን ኡ ኡን ንም ም ኦች ኦችና ና ነት ዎችን ስ ስ ሱ ኡስ".words().map(back => back.char_list())

// The officer's own suffixes may sound like each other or like a prefix, or end with each other.
pub const own_affixes = Affixes {
  prefixes: "የ ስለ ሥለ ስ".words().map(word => word.char_list()),
  suffixes: "ስ ሥ ንስ ኡ ሱ ኡስ ኦች ን".words().map(word => word.char_list()),
  uses_suffixes: true,
}

pub fn report(seed: u64) -> Text { report_of(seed, plain_names, []) }

pub fn report_with_suffixes(seed: u64) -> Text { report_of(seed, names_for_suffixes, backs) }

// Words that `own_affixes` can split in many ways, so that their groups often overlap.
pub fn tangled_report(seed: u64) -> Text {
  var rng = random.new(seed), text = ""
  for _ in 0..3 + rng.below(6) {
    for choices in ["|||ስ|ስለ|ሥለ", "ስስስ|ስስስ|ስሥስ|ስስን", "||ስ|ሥ|ሱ|ሡ|ንስ"] {
      parts = choices.split('|').list()
      text.add(parts[rng.below(parts.size)])
    }

    text.add(" ")
  }

  text
}

// A report of up to ten words. It has few names, prefixes and suffixes, so that words often match.
fn report_of(seed: u64, stems: [Text], suffixes: [List<Char>]) -> Text {
  var rng = random.new(seed), text = ""
  (first_name, first_front) = (rng.below(stems.size), rng.below(fronts.size))
  first_back = if suffixes.is_empty() { 0 } else { rng.below(suffixes.size) }
  for index in 0..2 + rng.below(9) {
    if index > 0 { text.add(gaps[rng.below(gaps.size)]) }
    front = if rng.below(2) == 0 { "" } else { fronts[(first_front + rng.below(3)) % fronts.size] }
    var word = (front + stems[(first_name + rng.below(2)) % stems.size]).char_list()
    if not suffixes.is_empty() and rng.below(3) > 0 {
      back = suffixes[(first_back + rng.below(3)) % suffixes.size]
      word = joined(word, back) else (word + back)
    }

    for char in word {
      text.push_char(matching(char)[rng.below(matching(char).size)])
    }
  }

  text
}
