import ./encoding { text_of }
import ./letters { with_consonant }
import ./model

fn as_in_model(chars: [Char], reading: Reading) -> model.Reading {
  var suffix = copy chars[reading.name_end..reading.end]
  if reading.is_merged {
    suffix.insert(
      0,
      with_consonant(chars[reading.name_end - 1], :glottal) else panic("it has a chart"),
    )
  }

  prefix = copy chars[reading.start..reading.name_start]
  model.Reading { start: reading.start, prefix, name: name_of(chars, reading), suffix }
}

fn groups_in(chars: [Char], affixes: Affixes) -> List<List<model.Reading>> {
  find_groups(chars, affixes)
    .map(group => group.readings.map(reading => as_in_model(chars, reading)))
}

// Each group's words, with a dot after the prefix and a dash before the suffix.
fn grouped_by(report: Str, affixes: Affixes) -> List<Text> {
  groups_in(report.char_list(), affixes).map(group => {
    group
      .map(reading => {
        word = "{text_of(reading.prefix)}.{text_of(reading.name)}-{text_of(reading.suffix)}"
        copy word.trim_prefix(".").trim_suffix("-")
      })
      .join(" ")
  })
}

fn grouped(report: Str) -> List<Text> { grouped_by(report, Affixes {}) }

test grouped {
  ""                        => []
  "ሐረር፣ በሀረር ከተማ። ወደኀረር"    => ["ሐረር በ.ሀረር ወደ.ኀረር"]
  "ፀሐይ ዓለም ጸሀይ ኣለም ሥላሴ ስላሤ" => ["ፀሐይ ጸሀይ", "ዓለም ኣለም", "ሥላሴ ስላሤ"]
  "የሐረር በሀረር"               => ["የ.ሐረር በ.ሀረር"]

  // The first and fourth letters match in the rows of ሀ and አ, and in no others.
  "ሀይሉ ሃይሉ ሐይሉ ሓይሉ ኀይሉ ኃይሉ" => ["ሀይሉ ሃይሉ ሐይሉ ሓይሉ ኀይሉ ኃይሉ"]
  "አለም ኣለም ዐለም የዓለም"        => ["አለም ኣለም ዐለም የ.ዓለም"]
  "ሰዓት ውሃ ሰአት ውሀ"           => ["ሰዓት ሰአት", "ውሃ ውሀ"]
  "ሐረር ሃረር"                 => ["ሐረር ሃረር"]
  "ጸጋ ፃጋ ኸገር ኻገር በኋላ በሃላ"   => []

  // One spelling, another vowel, a suffix, an unlisted prefix, two prefixes, and lone letters.
  "ሐረር የሐረር"                => []
  "ሐረር ሁረር"                 => []
  "ሐረር ሀረርጌ"                => []
  "ሐረር መሀረር"                => []
  "ሐረር በከሀረር"               => []
  "ሀ. ሐ. በሳ ሣ"              => []

  // Names that begin like a prefix.
  "ከሚሴ በከሚሤ ከሚሤ"            => ["ከሚሴ በ.ከሚሤ ከሚሤ"]
  "እንደርታ ዕንደርታ"             => ["እንደርታ ዕንደርታ"]
  "የሐረር የሀረር ሐረር"           => ["የ.ሐረር የ.ሀረር ሐረር"]
  "የሐረር የሀረር"               => ["የ.ሐረር የ.ሀረር"]
}

test "the prefixes that README.md lists are looked past, and no others are listed" {
  listed = "የ በ ለ ከ ወደ ስለ እንደ እስከ በየ ለየ ከየ የየ".words().list()
  for prefix in listed { expect grouped("ሐረር {prefix}ሀረር") == ["ሐረር {prefix}.ሀረር"] }
  expect Affixes {}.prefixes.size == listed.size
}

test "the commonest spelling is first" {
  [group] = find_groups("ሐረር ኀረር የሀረር ሀረር".char_list(), Affixes {}) else panic("one group")
  expect group.spellings.map(spelling => (text_of(spelling.letters), spelling.count))
    == [("ሀረር", 2), ("ሐረር", 1), ("ኀረር", 1)]
}

test "of two spellings that are as common, the one that appears first is first" {
  groups = find_groups("ኀረር ሀረር ሐረር ሐረር ሀረር ኀረር".char_list(), Affixes {})
  expect groups[0].spellings.map(spelling => text_of(spelling.letters)) == ["ኀረር", "ሀረር", "ሐረር"]
}

// A model that's written from SPEC.md, over so few letters that words often match.
const model_prefixes: List<Text> = ["የ", "በ", "በየ", "ስለ"]

table Front  | text: Str {
  bare       | ""
  ye         | "የ"
  be         | "በ"
  beye       | "በየ"
  sile       | "ስለ"
  misspelled | "ሥለ"
}

table Name | text: Str {
  ha       | "ሀሰ"
  hha      | "ሐሰ"
  hasz     | "ሀሠ"
  haa      | "ሃሰ"
  hu       | "ሁሰ"
  short    | "ሐ"
  ye       | "የሠ"
}

type Report = List<(Front, Name)> where it.size <= 8

fn model_names(word: Str) -> List<Text> {
  ([""] + model_prefixes)
    .filter_map(prefix => word.strip_prefix(prefix).map(name => copy name))
    .filter(name => name.char_count() >= 2)
}

fn model_sound(name: Str) -> Text {
  name.replace("ሐ", "ሀ").replace("ሃ", "ሀ").replace("ሠ", "ሰ").replace("ሥ", "ስ")
}

test "words are grouped only if they match, and always if they're spelled differently" (
  report: Report,
) {
  texts = report.map(((front, name)) => front.text + name.text)
  chars = texts.join(" ").char_list()
  groups =
    find_groups(chars, Affixes { prefixes: model_prefixes.map(prefix => prefix.char_list()) })
  members = groups.map(
    group => group.readings.map(reading => chars[..reading.start].count(char => char == ' '))
  )
  for one in 0..texts.size {
    for other in 0..one {
      var matches = false, differs = false
      for a in model_names(texts[one]) {
        for b in model_names(texts[other]) {
          if model_sound(a) == model_sound(b) { (matches, differs) = (true, differs or a != b) }
        }
      }

      is_grouped = members.any(words => words.has(one) and words.has(other))
      expect matches or not is_grouped
      expect is_grouped or not differs
    }
  }
}

test "with no prefixes listed, only whole words match" {
  expect find_groups("ሐረር የሀረር ኀረር".char_list(), Affixes { prefixes: [] })
      .map(group => group.readings.size)
    == [2]
}

// The officer's own list may have prefixes that sound the same, or that begin with each other.
const own_prefixes: List<Letters> = "እነ ዕነ ስለ ሥለ እ ከ በከ ሐ".words().map(word => word.char_list())

test "the groups are exactly the model's, for every row, prefix and gap between words" (seed: u64) {
  chars = model.report(seed).char_list()
  lists: List<List<Letters>> = [Affixes {}.prefixes, own_prefixes, []]
  for prefixes in lists {
    listed = Affixes { prefixes }
    expect groups_in(chars, listed) == model.groups_in(chars, listed)
  }
}

test "words that differ only in their listed prefixes spell the name in one way" {
  expect find_groups("ስለሐረር ሥለሐረር".char_list(), Affixes { prefixes: own_prefixes }).is_empty()
}

const with_suffixes = Affixes { uses_suffixes: true }

fn grouped_past_suffixes(report: Str) -> List<Text> { grouped_by(report, with_suffixes) }

test grouped_past_suffixes {
  ""                             => []
  "ሐይቅ በሀይቅና ሃይቅንም የሐይቁ ሀይቅነት"   => ["ሐይቅ በ.ሀይቅ-ና ሃይቅ-ንም የ.ሐይቅ-ኡ"]
  "ንጉሥ ንጉሱን የንጉሶች ንጉሳ"           => ["ንጉሥ ንጉስ-ኡን የ.ንጉስ-ኦች"]
  "ንጉሡ ንጉሶች"                     => ["ንጉሥ-ኡ ንጉስ-ኦች"]
  "ሆሳዕና በሆሣዕና ዓለም አለም አለ ደሴ ደሤን" => ["ሆሳዕና በ.ሆሣዕና", "ዓለም አለም"]

  // One spelling, two suffixes, a suffix that hasn't merged, and two letters after a prefix.
  "ሐይቅ ሐይቁ የሐይቆችን"               => []
  "ሐረር ሀረርምን"                    => []
  "ሐረር ሀረርኡ"                     => []
  "ደሴ የደሤን"                      => []

  // A mark or a joiner isn't a third letter.
  "አለ\u{135f} የዓለ\u{135f}ም"      => []
  "ደሴ\u{200d}ን ደሤ\u{200d}ም"      => []

  // The same words can be read in several ways.
  "የሐረርን የሀረርን"                  => ["የ.ሐረርን የ.ሀረርን"]
  "ንጉሡ ንጉሱ"                      => ["ንጉሡ ንጉሱ"]
  "ንጉሡን ንጉሱም"                    => ["ንጉሡ-ን ንጉሱ-ም"]
  "የዓለም የአለም"                    => ["የ.ዓለም የ.አለም"]
}

test "the suffixes that README.md lists are looked past once they're on, and no others are listed" {
  listed = "ን ና ም ንና ንም ው ውን ውና ውም ዎች ዎችን ዎችና ዎችም ኡ ኡን ኡና ኡም ኦች ኦችን ኦችና ኦችም".words().list()
  for suffix in listed {
    report = "ሐረር ሀረር{suffix}".replace("ርኡ", "ሩ").replace("ርኦ", "ሮ")
    expect grouped_past_suffixes(report) == ["ሐረር ሀረር-{suffix}"] and grouped(report).is_empty()
  }

  expect with_suffixes.suffixes.size == listed.size
}

test "a word that has a name in two places is in its group once, with the longer prefix" {
  listed = Affixes { prefixes: [['ሰ']], suffixes: [['ሰ']], uses_suffixes: true }
  expect grouped_by("ሰሠሰሰ ሰሰሠ", listed) == ["ሰ.ሠሰሰ ሰሰሠ"]
}

test "with suffixes on or off, the groups of words with suffixes are exactly the model's" (
  seed: u64,
) {
  for report in [model.report_with_suffixes(seed), model.tangled_report(seed), model.report(seed)] {
    chars = report.char_list()
    for listed in [with_suffixes, model.own_affixes] {
      off = Affixes { ..listed, uses_suffixes: false }
      expect groups_in(chars, listed) == model.groups_in(chars, listed)
      expect groups_in(chars, off) == model.groups_in(chars, off)
      expect find_groups(chars, Affixes { ..listed, suffixes: [] }) == find_groups(chars, off)
    }
  }
}

fn grouped_by_own(report: Str) -> List<Text> { grouped_by(report, model.own_affixes) }

// ስ and ሥ are both listed as suffixes, so the name ዮሐን has every word of ዮሐንስ.
test grouped_by_own {
  "ዮሐንስ ዮሐንሥ ዮሐን"       => ["ዮሐንስ ዮሐንሥ"]
  "የዮሐንስ የዮሐንሥ ዮሐን"     => ["የ.ዮሐንስ የ.ዮሐንሥ"]
  "ዮሐንስ ዮሐንሥ ዮሀን"       => ["ዮሐንስ ዮሐንሥ", "ዮሐን-ስ ዮሐን-ሥ ዮሀን"]
  "ዮሐንስ ዮሀንሥ ዮሐን"       => ["ዮሐን-ስ ዮሀን-ሥ ዮሐን"]
  "ስለዮሐንስ ሥለዮሐንሥ ስለዮሐን" => ["ስለ.ዮሐንስ ሥለ.ዮሐንሥ"]
  "ስለሐረር ሥለሐረርን"        => []
}

// This knows nothing of which group hides which.
test "two words that spell a name differently are always shown with different spellings" (
  seed: u64,
) {
  chars = "{model.tangled_report(seed)}{model.report_with_suffixes(seed)}".char_list()
  for listed in [with_suffixes, model.own_affixes] {
    (groups, readings) = (groups_in(chars, listed), model.counted_readings(chars, listed))
    for one in readings {
      for other in readings.filter(reading => model.sound(reading) == model.sound(one)) {
        skipped = min(prefixed_letters(readings, one), prefixed_letters(readings, other))
        if one.name[skipped..] == other.name[skipped..] { continue }
        expect groups.any(group => {
          shown =
            group.filter(reading => reading.start == one.start or reading.start == other.start)
          shown.size == 2 and shown[0].name != shown[1].name
        })
      }
    }
  }
}

// How many letters of the name can also be read as a prefix.
fn prefixed_letters(readings: [model.Reading], reading: model.Reading) -> Int {
  sizes = readings.filter(other => other.start == reading.start).map(other => other.prefix.size)
  min((sizes.max() else panic("it's one of the readings")) - reading.prefix.size, reading.name.size)
}
