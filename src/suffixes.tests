import ./encoding { text_of }

// Each way to read the word with a usual suffix. A dot follows the name, or a plus if it's merged.
fn splits(text: Str) -> List<Text> {
  chars = text.char_list()
  ways = endings(chars, Affixes { uses_suffixes: true }, Word { start: 0, end: chars.size })
  ways[1..].map(ending => {
    sign = if ending.is_merged { "+" } else { "." }
    "{text_of(chars[..ending.name_end])}{sign}{text_of(chars[ending.name_end..])}"
  })
}

test splits {
  "ሐይቅና"  => ["ሐይቅ.ና"]
  "ሐይቅንም" => ["ሐይቅን.ም", "ሐይቅ.ንም"]
  "ሐይቁ"   => ["ሐይቁ+"]
  "ሐይቁን"  => ["ሐይቁ.ን", "ሐይቁ+ን"]
  "ሐይቆችን" => ["ሐይቆች.ን", "ሐይቆ+ችን"]

  // ኡ always merges, so this name would be ሐይቅእ.
  "ሐይቅኡ"  => ["ሐይቅኡ+"]

  // An unlisted suffix, names of two letters, other vowels, and a letter that has no chart.
  "ሀይቅነት" => []
  "ዓለም"   => []
  "ቤቱ"    => []
  "ቤቶች"   => []
  "ንጉሳ"   => []
  "ሐይቍ"   => []
  "ሐይቑ"   => []
}

test "while suffixes are off, a word ends only with its name" {
  expect endings("ሐይቁን".char_list(), Affixes {}, Word { start: 0, end: 4 })
    == [Ending { name_end: 4 }]
}
