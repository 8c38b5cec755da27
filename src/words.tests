import ./encoding { text_of }

fn split(text: Str) -> List<Text> {
  chars = text.char_list()
  words_of(chars).map(word => text_of(chars[word.start..word.end]))
}

test split {
  ""                          => []
  "ሐረር፡ደሴ። «ጎንደር»፣ጅማ"         => ["ሐረር", "ደሴ", "ጎንደር", "ጅማ"]
  "በ2016ዓ.ም ፲፪ቀን"             => ["በ", "ዓ", "ም", "ቀን"]
  "የHIV ሐረር-ደሴ"               => ["የHIV", "ሐረር", "ደሴ"]
  "ሐረር\u{ad}ጌ አለ\u{135f}ም"    => ["ሐረር\u{ad}ጌ", "አለ\u{135f}ም"]
  "\u{feff}ሐረር\u{200b}ደሴ\r\n" => ["ሐረር", "ደሴ"]
}
