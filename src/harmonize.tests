import ./encoding { text_of }
import ./groups { find_groups }

// Gives the report's first group this spelling.
fn harmonized(report: Str, spelling: Str) -> Text {
  var document = Document.new(report.char_list())
  group = find_groups(document.chars, Affixes {})[0]
  harmonize(edit document, Affixes {}, group.occurrences, spelling.char_list())
  text_of(document.chars)
}

test harmonized {
  "ሐረር፣ በሀረር ወደኀረር።", "ሐረር"       => "ሐረር፣ በሐረር ወደሐረር።"
  "ሀረር ሀረርጌ የሐረር መሀረር ሁረር", "ሐረር" => "ሐረር ሀረርጌ የሐረር መሀረር ሁረር"
  "ሀይሉ ለሃይሉ ኃይሉ", "ኃይሉ"           => "ኃይሉ ለኃይሉ ኃይሉ"
  "ሥላሴ ስለስላሤ ፀሐይ ጸሀይ", "ሥላሴ"      => "ሥላሴ ስለሥላሴ ፀሐይ ጸሀይ"
  "ከሚሴ በከሚሤ ሚሤ", "ከሚሴ"            => "ከሚሴ በከሚሴ ሚሤ"

  // These match only as whole words. A listed prefix stays, if it leaves two letters for a name.
  "ስለሐረር ሥለሀረር ሐረር", "ሥለሀረር"      => "ስለሀረር ሥለሀረር ሐረር"
  "ስለሐረር ሥለሀረር ሐረር", "ስለሐረር"      => "ስለሐረር ስለሐረር ሐረር"
  "እስከሐረር ዕሥከሐረር", "ዕሥከሐረር"       => "እስከሐረር ዕሥከሐረር"
  "ስለሺ ሥለሺ", "ሥለሺ"                => "ሥለሺ ሥለሺ"
}

test "a listed prefix keeps its own letter, though that matches the picked one" {
  listed = Affixes { prefixes: ["አል".char_list()] }
  var document = Document.new("አልሀሰን ዓልሃሰን".char_list())
  harmonize(
    edit document,
    listed,
    find_groups(document.chars, listed)[0].occurrences,
    "ዓልሃሰን".char_list(),
  )
  expect text_of(document.chars) == "አልሃሰን ዓልሃሰን"
}
