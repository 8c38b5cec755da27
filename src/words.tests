import unicode
import ./encoding { text_of }

fn split(text: Str) -> List<Text> {
  chars = text.char_list()
  words_of(chars).map(word => text_of(chars[word.start..word.end]))
}

test split {
  ""                          => []
  "ሐረር፡ደሴ። «ጎንደር»፣ጅማ"         => ["ሐረር", "ደሴ", "ጎንደር", "ጅማ"]
  "በ2016ዓ.ም ፲፪ቀን"             => ["በ", "ዓ", "ም", "ቀን"]
  "የHIV ሐረር-ደሴ"               => ["የHIV", "ሐረር", "ደሴ"]
  "ሐረር\u{ad}ጌ አለ\u{135f}ም"    => ["ሐረር\u{ad}ጌ", "አለ\u{135f}ም"]
  "\u{feff}ሐረር\u{200b}ደሴ\r\n" => ["ሐረር", "ደሴ"]
}

// A soft hyphen, the three joiners, a mark of each kind, and letters that Amharic doesn't have.
test "a joiner, a mark or a foreign letter is part of its word" {
  inside = each(
    '\u{ad}',
    '\u{200c}',
    '\u{200d}',
    '\u{2060}',
    '\u{135f}',
    '\u{903}',
    '\u{20dd}',
    'ቐ',
    'é',
    '中',
  )
  expect split("ሐረር{inside}ጌ") == ["ሐረር{inside}ጌ"]
}

test "each space, digit and mark of punctuation ends a word" {
  between = each(" \t\r\n\u{a0}\u{200b}፠፡።፣፤፥፦፧፨፩፼09.,;:!?/-_'\"()«»".char_list())
  expect split("ሐረር{between}ጌ") == ["ሐረር", "ጌ"]
}

// A zero-width space is left out, since its job is to part two words.
test "no invisible character splits a word, or is taken for one of its ends" {
  for code in 0..=0x10ffff {
    char = Char.of(u32(code)) else continue
    if unicode.is_default_ignorable(char) and char != '\u{200b}' {
      expect split("{char}ሐረር{char} {char}{char}ሐረር{char}{char}ጌ{char}{char}")
        == ["ሐረር", "ሐረር{char}{char}ጌ"]
    }
  }
}
