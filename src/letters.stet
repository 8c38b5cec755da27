// The Amharic alphabet: a row for each consonant, and a column for each vowel.

// A name, a prefix or a suffix, as it's spelled.
pub type Letters = List<Char>

// Which vowels a consonant takes with a w before them, as in ሏ (lwa) and ኰ (kwe).
pub type Rounding = unrounded | wa_only | fully_rounded

// `first` is the row's first letter. The rows are in their traditional order.
pub table Consonant | first: Char | rounding: Rounding {
  h                 | 'ሀ'         | :unrounded
  l                 | 'ለ'         | :wa_only
  hh                | 'ሐ'         | :wa_only
  m                 | 'መ'         | :wa_only
  sz                | 'ሠ'         | :wa_only
  r                 | 'ረ'         | :wa_only
  s                 | 'ሰ'         | :wa_only
  sh                | 'ሸ'         | :wa_only
  q                 | 'ቀ'         | :fully_rounded
  b                 | 'በ'         | :wa_only
  v                 | 'ቨ'         | :wa_only
  t                 | 'ተ'         | :wa_only
  c                 | 'ቸ'         | :wa_only
  x                 | 'ኀ'         | :fully_rounded
  n                 | 'ነ'         | :wa_only
  ny                | 'ኘ'         | :wa_only
  glottal           | 'አ'         | :wa_only
  k                 | 'ከ'         | :fully_rounded
  kx                | 'ኸ'         | :fully_rounded
  w                 | 'ወ'         | :unrounded
  pharyngeal        | 'ዐ'         | :unrounded
  z                 | 'ዘ'         | :wa_only
  zh                | 'ዠ'         | :wa_only
  y                 | 'የ'         | :unrounded
  d                 | 'ደ'         | :wa_only
  j                 | 'ጀ'         | :wa_only
  g                 | 'ገ'         | :fully_rounded
  th                | 'ጠ'         | :wa_only
  ch                | 'ጨ'         | :wa_only
  ph                | 'ጰ'         | :wa_only
  ts                | 'ጸ'         | :wa_only
  tz                | 'ፀ'         | :unrounded
  f                 | 'ፈ'         | :wa_only
  p                 | 'ፐ'         | :wa_only
}

// `offset` is how far Unicode puts a letter from the first of its row. `silent` is the sixth order,
// which is a short ə or no vowel at all.
pub table Vowel | offset: u32 | is_rounded: Bool {
  e             | 0           | false
  u             | 1           | false
  i             | 2           | false
  a             | 3           | false
  ie            | 4           | false
  silent        | 5           | false
  o             | 6           | false
  wa            | 11          | true
  we            | 8           | true
  wi            | 10          | true
  wie           | 12          | true
  w_silent      | 13          | true
}

// A row whose only rounded letter is wa has it straight after the seven plain ones.
const lone_wa_offset: u32 = 7

pub data Letter { consonant: Consonant, vowel: Vowel }

// Returns none if Amharic has no such letter.
pub fn Letter.char(self) -> Char? {
  offset = match @consonant.rounding {
    _ if not @vowel.is_rounded => @vowel.offset
    :fully_rounded => @vowel.offset
    :wa_only if @vowel is :wa => lone_wa_offset
    :wa_only | :unrounded => return none
  }

  Char.of(u32(Int(@consonant.first)) + offset)
}

// Returns none for anything but a letter of Amharic.
pub fn letter_of(char: Char) -> Letter? {
  claim every letter: Letter { (result == some(letter)) == (letter.char() == some(char)) }

  consonant = try Consonant.all.last_where(row => row.first <= char)
  vowel = try Vowel.all.first_where(vowel => Letter { consonant, vowel }.char() == some(char))
  Letter { consonant, vowel }
}

// Returns none if `char` isn't a letter, or its row has no letter with that vowel.
pub fn with_vowel(char: Char, vowel: Vowel) -> Char? {
  claim if result is some(changed) {
    letter_of(char) is some(before)
      and letter_of(changed) == some(Letter { consonant: before.consonant, vowel })
  }

  claim if letter_of(char) is not none and not vowel.is_rounded { result is not none }

  Letter { ..try letter_of(char), vowel }.char()
}

// Returns none if `char` isn't a letter, or that consonant has no letter with its vowel.
pub fn with_consonant(char: Char, consonant: Consonant) -> Char? {
  claim if result is some(changed) {
    letter_of(char) is some(before)
      and letter_of(changed) == some(Letter { consonant, vowel: before.vowel })
  }

  claim if letter_of(char) is some(before) and not before.vowel.is_rounded { result is not none }

  Letter { ..try letter_of(char), consonant }.char()
}

// Any character but a letter of Amharic has only one form.
pub fn sixth_form(char: Char) -> Char {
  claim never panics
  claim if letter_of(char) is some(before) {
    letter_of(result) == some(Letter { consonant: before.consonant, vowel: :silent })
  }

  with_vowel(char, :silent) else char
}
