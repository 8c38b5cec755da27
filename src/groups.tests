import ./encoding { text_of }
import ./model

// Each group's words, with a dot after the prefix.
fn grouped(report: Str) -> List<Text> {
  chars = report.char_list()
  find_groups(chars, Affixes {}).map(group => {
    group.occurrences
      .map(found => {
        prefix = text_of(chars[found.start..found.name_start])
        name = text_of(chars[found.name_start..found.end])
        if prefix.is_empty() { name } else { "{prefix}.{name}" }
      })
      .join(" ")
  })
}

test grouped {
  ""                        => []
  "ሐረር፣ በሀረር ከተማ። ወደኀረር"    => ["ሐረር በ.ሀረር ወደ.ኀረር"]
  "ፀሐይ ዓለም ጸሀይ ኣለም ሥላሴ ስላሤ" => ["ፀሐይ ጸሀይ", "ዓለም ኣለም", "ሥላሴ ስላሤ"]
  "የሐረር በሀረር"               => ["የ.ሐረር በ.ሀረር"]

  // The first and fourth letters match in the rows of ሀ and አ, and in no others.
  "ሀይሉ ሃይሉ ሐይሉ ሓይሉ ኀይሉ ኃይሉ" => ["ሀይሉ ሃይሉ ሐይሉ ሓይሉ ኀይሉ ኃይሉ"]
  "አለም ኣለም ዐለም የዓለም"        => ["አለም ኣለም ዐለም የ.ዓለም"]
  "ሰዓት ውሃ ሰአት ውሀ"           => ["ሰዓት ሰአት", "ውሃ ውሀ"]
  "ሐረር ሃረር"                 => ["ሐረር ሃረር"]
  "ጸጋ ፃጋ ኸገር ኻገር በኋላ በሃላ"   => []

  // One spelling, another vowel, a suffix, an unlisted prefix, two prefixes, and lone letters.
  "ሐረር የሐረር"                => []
  "ሐረር ሁረር"                 => []
  "ሐረር ሀረርጌ"                => []
  "ሐረር መሀረር"                => []
  "ሐረር በከሀረር"               => []
  "ሀ. ሐ. በሳ ሣ"              => []

  // Names that begin like a prefix.
  "ከሚሴ በከሚሤ ከሚሤ"            => ["ከሚሴ በ.ከሚሤ ከሚሤ"]
  "እንደርታ ዕንደርታ"             => ["እንደርታ ዕንደርታ"]
  "የሐረር የሀረር ሐረር"           => ["የ.ሐረር የ.ሀረር ሐረር"]
  "የሐረር የሀረር"               => ["የ.ሐረር የ.ሀረር"]
}

test "the prefixes that README.md lists are looked past, and no others are listed" {
  listed = "የ በ ለ ከ ወደ ስለ እንደ እስከ በየ ለየ ከየ የየ".words().list()
  for prefix in listed { expect grouped("ሐረር {prefix}ሀረር") == ["ሐረር {prefix}.ሀረር"] }
  expect Affixes {}.prefixes.size == listed.size
}

test "the commonest spelling is first" {
  [group] = find_groups("ሐረር ኀረር የሀረር ሀረር".char_list(), Affixes {}) else panic("one group")
  expect group.spellings.map(spelling => (text_of(spelling.letters), spelling.count))
    == [("ሀረር", 2), ("ሐረር", 1), ("ኀረር", 1)]
}

test "of two spellings that are as common, the one that appears first is first" {
  groups = find_groups("ኀረር ሀረር ሐረር ሐረር ሀረር ኀረር".char_list(), Affixes {})
  expect groups[0].spellings.map(spelling => text_of(spelling.letters)) == ["ኀረር", "ሀረር", "ሐረር"]
}

// A model that's written from SPEC.md, over so few letters that words often match.
const model_prefixes: List<Text> = ["የ", "በ", "በየ", "ስለ"]

table Front  | text: Str {
  bare       | ""
  ye         | "የ"
  be         | "በ"
  beye       | "በየ"
  sile       | "ስለ"
  misspelled | "ሥለ"
}

table Name | text: Str {
  ha       | "ሀሰ"
  hha      | "ሐሰ"
  hasz     | "ሀሠ"
  haa      | "ሃሰ"
  hu       | "ሁሰ"
  short    | "ሐ"
  ye       | "የሠ"
}

type Report = List<(Front, Name)> where it.size <= 8

fn model_names(word: Str) -> List<Text> {
  ([""] + model_prefixes)
    .filter_map(prefix => word.strip_prefix(prefix).map(name => copy name))
    .filter(name => name.char_count() >= 2)
}

fn model_sound(name: Str) -> Text {
  name.replace("ሐ", "ሀ").replace("ሃ", "ሀ").replace("ሠ", "ሰ").replace("ሥ", "ስ")
}

test "words are grouped only if they match, and always if they're spelled differently" (
  report: Report,
) {
  texts = report.map(((front, name)) => front.text + name.text)
  chars = texts.join(" ").char_list()
  groups =
    find_groups(chars, Affixes { prefixes: model_prefixes.map(prefix => prefix.char_list()) })
  members = groups.map(
    group => group.occurrences.map(found => chars[..found.start].count(char => char == ' '))
  )
  for one in 0..texts.size {
    for other in 0..one {
      var matches = false, differs = false
      for a in model_names(texts[one]) {
        for b in model_names(texts[other]) {
          if model_sound(a) == model_sound(b) { (matches, differs) = (true, differs or a != b) }
        }
      }

      is_grouped = members.any(words => words.has(one) and words.has(other))
      expect matches or not is_grouped
      expect is_grouped or not differs
    }
  }
}

test "with no prefixes listed, only whole words match" {
  expect find_groups("ሐረር የሀረር ኀረር".char_list(), Affixes { prefixes: [] })
      .map(group => group.occurrences.size)
    == [2]
}

// The officer's own list may have prefixes that sound the same, or that begin with each other.
const own_prefixes: List<Letters> = "እነ ዕነ ስለ ሥለ እ ከ በከ ሐ".words().map(word => word.char_list())

test "the groups are exactly the model's, for every row, prefix and gap between words" (seed: u64) {
  chars = model.report(seed).char_list()
  lists: List<List<Letters>> = [Affixes {}.prefixes, own_prefixes, []]
  for prefixes in lists {
    listed = Affixes { prefixes }
    groups = find_groups(chars, listed).map(group => group.occurrences.map(found => model.Use {
      start: found.start,
      prefix: copy chars[found.start..found.name_start],
      name: copy chars[found.name_start..found.end],
    }))

    expect groups == model.groups_in(chars, listed)
  }
}

test "words that differ only in their listed prefixes spell the name in one way" {
  expect find_groups("ስለሐረር ሥለሐረር".char_list(), Affixes { prefixes: own_prefixes }).is_empty()
}
