import ./affixes { parse }
import ./encoding { text_of }
import ./groups { find_groups }

// Gives the report's first group this spelling.
fn harmonized_by(report: Str, spelling: Str, affixes: Affixes) -> Text {
  var document = Document.new(report.char_list())
  group = find_groups(document.chars, affixes)[0]
  harmonize(edit document, affixes, group.readings, spelling.char_list())
  text_of(document.chars)
}

fn harmonized(report: Str, spelling: Str) -> Text { harmonized_by(report, spelling, Affixes {}) }

test harmonized {
  "ሐረር፣ በሀረር ወደኀረር።", "ሐረር"       => "ሐረር፣ በሐረር ወደሐረር።"
  "ሀረር ሀረርጌ የሐረር መሀረር ሁረር", "ሐረር" => "ሐረር ሀረርጌ የሐረር መሀረር ሁረር"
  "ሀይሉ ለሃይሉ ኃይሉ", "ኃይሉ"           => "ኃይሉ ለኃይሉ ኃይሉ"
  "ሥላሴ ስለስላሤ ፀሐይ ጸሀይ", "ሥላሴ"      => "ሥላሴ ስለሥላሴ ፀሐይ ጸሀይ"
  "ከሚሴ በከሚሤ ሚሤ", "ከሚሴ"            => "ከሚሴ በከሚሴ ሚሤ"

  // These match only as whole words. A listed prefix stays, if it leaves two letters for a name.
  "ስለሐረር ሥለሀረር ሐረር", "ሥለሀረር"      => "ስለሀረር ሥለሀረር ሐረር"
  "ስለሐረር ሥለሀረር ሐረር", "ስለሐረር"      => "ስለሐረር ስለሐረር ሐረር"
  "እስከሐረር ዕሥከሐረር", "ዕሥከሐረር"       => "እስከሐረር ዕሥከሐረር"
  "ስለሺ ሥለሺ", "ሥለሺ"                => "ሥለሺ ሥለሺ"
}

test "a listed prefix keeps its own letter, though that matches the picked one" {
  listed = Affixes { prefixes: ["አል".char_list()] }
  var document = Document.new("አልሀሰን ዓልሃሰን".char_list())
  harmonize(
    edit document,
    listed,
    find_groups(document.chars, listed)[0].readings,
    "ዓልሃሰን".char_list(),
  )
  expect text_of(document.chars) == "አልሃሰን ዓልሃሰን"
}

fn harmonized_past(suffixes: Str, report: Str, spelling: Str) -> Text {
  harmonized_by(report, spelling, Affixes {
    suffixes: parse(suffixes, :suffix),
    uses_suffixes: true,
  })
}

test harmonized_past {
  "ን ና", "ሐይቅ ሃይቅን በኃይቅና ሀይቅነት", "ሐይቅ" => "ሐይቅ ሐይቅን በሐይቅና ሀይቅነት"
  "ኡን ኦች", "ንጉሥ ንጉሱን የንጉሶች ንጉሳ", "ንጉሥ" => "ንጉሥ ንጉሡን የንጉሦች ንጉሳ"
  "ኡ ኦች", "ብፁዕ ብጹኡ ብጹኦች", "ብፁዕ"        => "ብፁዕ ብፁዑ ብፁዖች"

  // These are grouped whole. A listed suffix stays, if three letters come before it.
  "ስ", "ዮሐንስ ዮሀንሥ", "ዮሀንሥ"             => "ዮሀንስ ዮሀንሥ"
  "ስ", "ዮሐንስ ዮሀንሥ", "ዮሐንስ"             => "ዮሐንስ ዮሐንስ"
  "ስ", "ንጉስ ንጉሥ የንጉስ", "ንጉሥ"           => "ንጉሥ ንጉሥ የንጉስ"
  "ኦስ", "ማርቆስ ማርቆሥ", "ማርቆሥ"            => "ማርቆስ ማርቆሥ"
  "ኡስ", "ማርቆስ ማርቆሥ", "ማርቆሥ"            => "ማርቆሥ ማርቆሥ"
  "ኡ", "ንጉሡ ንጉሱ", "ንጉሡ"                => "ንጉሡ ንጉሡ"
}

test "a listed suffix is respelled like any other letters while suffixes are off" {
  expect harmonized_by("ዮሐንስ ዮሀንሥ", "ዮሀንሥ", Affixes { suffixes: [['ስ']] }) == "ዮሀንሥ ዮሀንሥ"
}

test "a word's prefix and suffix can overlap, and reach past either end of its name" {
  listed = Affixes {
    prefixes: parse("ሀሰሀሰ", :prefix),
    suffixes: parse("ሰሀሰ", :suffix),
    uses_suffixes: true,
  }

  expect harmonized_by("ሀሰሀሰሀሰ ሐሠሐ", "ሐሠሐ", listed) == "ሀሰሀሰሀሰ ሐሠሐ"
  expect harmonized_by("ሀሰሀሰሀሰ ሐሠ", "ሐሠ", listed) == "ሀሰሀሰሀሰ ሐሠ"
}
