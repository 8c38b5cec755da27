// Turns Latin keystrokes into Ethiopic, much as the SERA transliteration does. A consonant's key
// writes its sixth-order letter at once, and a vowel's key then changes that letter's vowel.
import ./letters { Consonant, Letter, Vowel, letter_of, with_vowel }

// Steps a letter through the rows that sound the same.
pub const next_row_key = '`'

// Ends a letter, so that a vowel after it is a letter of its own.
pub const separator_key = '\''

// The rows that have no key are reached by `next_row_key`.
table consonant_key(consonant: Consonant) -> Char? {
  :h                              => 'h'
  :l                              => 'l'
  :hh                             => 'H'
  :m                              => 'm'
  :r                              => 'r'
  :s                              => 's'
  :sh                             => 'x'
  :q                              => 'q'
  :b                              => 'b'
  :v                              => 'v'
  :t                              => 't'
  :c                              => 'c'
  :n                              => 'n'
  :ny                             => 'N'
  :glottal                        => '\''
  :k                              => 'k'
  :kx                             => 'K'
  :w                              => 'w'
  :z                              => 'z'
  :zh                             => 'Z'
  :y                              => 'y'
  :d                              => 'd'
  :j                              => 'j'
  :g                              => 'g'
  :th                             => 'T'
  :ch                             => 'C'
  :ph                             => 'P'
  :ts                             => 'S'
  :f                              => 'f'
  :p                              => 'p'
  :sz or :x or :pharyngeal or :tz => none
}

// The keys for a consonant, as the screen lists them. The rows of አ and ዐ are typed by their vowels
// alone, so only the chart needs their keys.
pub fn consonant_keys(consonant: Consonant) -> Text {
  match consonant {
    :sz => "s{next_row_key}"
    :x => "H{next_row_key}"
    :pharyngeal => "{separator_key}{next_row_key}"
    :tz => "S{next_row_key}"
    else => "{consonant_key(consonant) else panic("every other row has a key")}"
  }
}

// The keys that give a consonant this vowel.
pub table vowel_keys(vowel: Vowel) -> Str {
  :e        => "e"
  :u        => "u"
  :i        => "i"
  :a        => "a"
  :ie       => "E"
  :silent   => "I"
  :o        => "o"
  :wa       => "Wa"
  :we       => "We"
  :wi       => "Wi"
  :wie      => "WE"
  :w_silent => "WI"
}

// A capital that has no meaning of its own counts as its small letter. Try a key as a vowel first.
pub fn consonant_for(key: Char) -> Consonant? {
  Consonant.all.first_where(row => consonant_key(row) == some(key))
    else Consonant.all.first_where(row => consonant_key(row) == some(key.lower_ascii()))
}

table vowel_for(key: Char) -> Vowel? {
  'e'        => :e
  'u' or 'U' => :u
  'i'        => :i
  'a' or 'A' => :a
  'E'        => :ie
  'I'        => :silent
  'o' or 'O' => :o
  else       => none
}

// The vowel for a key that follows W.
table rounded_vowel_for(key: Char) -> Vowel? {
  'e'               => :we
  'i'               => :wi
  'a' or 'A'        => :wa
  'E'               => :wie
  'I' or 'u' or 'U' => :w_silent
  else              => none
}

// The letter for a vowel's key that follows no consonant. Words that begin with the sound of a are
// usually written with አ and not ኣ, so that has the easier key.
table lone_vowel(key: Char) -> Char? {
  'a'        => 'አ'
  'u' or 'U' => 'ኡ'
  'i'        => 'ኢ'
  'A'        => 'ኣ'
  'E'        => 'ኤ'
  'e' or 'I' => 'እ'
  'o' or 'O' => 'ኦ'
  'W'        => 'ኧ'
  else       => none
}

// Whether the letter before the cursor was just typed, and is still waiting for its vowel.
pub type Pending = nothing | consonant | rounded_consonant

// The vowel that `key` asks for, and what's pending once the letter has it.
pub fn vowel_after(pending: Pending, key: Char) -> (Vowel, Pending)? {
  if key == 'W' { return (:wa, :rounded_consonant) }
  (
    try if pending is :rounded_consonant { rounded_vowel_for(key) } else { vowel_for(key) },
    :nothing,
  )
}

// What a key does at the cursor. `replace` is for the character before it.
pub type Stroke = insert(Char) | replace(Char) | end_letter | no_such_letter

// Returns what `key` does after the character `before`, and what's pending afterward.
pub fn press(key: Char, before: Char?, pending: Pending) -> (Stroke, Pending) {
  // Whatever is typed but hW, a letter that's already in the report keeps its consonant.
  claim if completes_hw(key, before, pending) {
    result.0 is :replace('ኋ') and result.1 is :rounded_consonant
  } else if result.0 is :replace(changed)
      and before is some(char)
      and letter_of(char) is some(was) {
    letter_of(changed) is some(now) and now.consonant == was.consonant
  }

  // The row of ሀ has no rounded letters, so hW keys the row of ኀ.
  if before == 'ህ' and pending is :consonant and key == 'W' {
    return (:replace('ኋ'), :rounded_consonant)
  }

  if before is some(char) and pending is not :nothing {
    if key == separator_key { return (:end_letter, :nothing) }
    if vowel_after(pending, key) is some((vowel, next)) {
      changed = with_vowel(char, vowel) else return (:no_such_letter, pending)
      return (:replace(changed), next)
    }
  }

  if lone_vowel(key) is some(char) { return (:insert(char), :nothing) }
  if key != separator_key and consonant_for(key) is some(consonant) {
    bare = Letter { consonant, vowel: :silent }.char() else panic("every row has a sixth order")
    return (:insert(bare), :consonant)
  }

  (punctuation(key, before), :nothing)
}

// The key is a W after a ህ that was just typed, and still waits for its vowel.
pub spec fn completes_hw(key: Char, before: Char?, pending: Pending) -> Bool {
  key == 'W' and before == some('ህ') and pending is :consonant
}

// A mark that follows a digit stays Latin, as in 1,200 and 10:30.
table punctuation(key: Char, before: Char?) -> Stroke {
  ':' | some(':') or some('፡') => :replace('።')
  _   | some('0'..='9')        => :insert(key)
  ':' | _                      => :insert('፡')
  ',' | _                      => :insert('፣')
  ';' | _                      => :insert('፤')
  _   | _                      => :insert(key)
}
