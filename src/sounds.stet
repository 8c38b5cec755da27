// The consonant rows that sound the same in Amharic, and the letters that match in a name.
part proofs/sounds

import ./letters { Consonant, Letter, Vowel, letter_of, sixth_form }

// The row that stands for all that sound like it. It's the one with the most rounded letters, so
// that it has a letter for each of theirs.
table standard_row(consonant: Consonant) -> Consonant {
  :h or :hh   => :x
  :sz         => :s
  :pharyngeal => :glottal
  :tz         => :ts
  else        => consonant
}

// Returns one character for all those that match `char` in a name.
pub fn sound_of(char: Char) -> Char {
  claim never panics

  letter = letter_of(char) else return char
  consonant = standard_row(letter.consonant)

  // In the rows that sound like ሀ or አ, the first letter is read as the fourth.
  vowel: Vowel = if consonant is :x | :glottal and letter.vowel is :e { :a } else { letter.vowel }
  Letter { consonant, vowel }.char()
    else panic("a standard row has every vowel of the rows that it stands for")
}

// The letters with the vowel of `char` in the rows that sound like its own, including itself, in
// the order of the alphabet.
pub fn same_sounding(char: Char) -> List<Char> {
  claim every other: Char { result.has(other) == sound_alike(char, other) }
  claim result.all_distinct(other => other)

  letter = letter_of(char) else return [char]
  var alike = List<Char>()
  for at, consonant in Consonant.all {
    invariant alike.all_distinct(other => other)
    invariant every other: Char {
      alike.has(other)
        == (sound_alike(char, other)
          and letter_of(other) is some(found)
          and Int(found.consonant) < at)
    }

    if standard_row(consonant) == standard_row(letter.consonant)
        and Letter { ..letter, consonant }.char() is some(other) {
      alike.push(other)
    }
  }

  alike
}

// The rule for names, in the officer's words. It shares nothing with `sound_of`.
pub spec fn match_in_a_name(a: Char, b: Char) -> Bool {
  sound_alike(a, b)
    or (a is 'ሀ' | 'ሃ' | 'ሐ' | 'ሓ' | 'ኀ' | 'ኃ' and b is 'ሀ' | 'ሃ' | 'ሐ' | 'ሓ' | 'ኀ' | 'ኃ')
    or (a is 'አ' | 'ኣ' | 'ዐ' | 'ዓ' and b is 'አ' | 'ኣ' | 'ዐ' | 'ዓ')
}

// The rule for the backtick: two characters are the same, or are letters with the same vowel from
// rows that sound the same. It shares nothing with `standard_row`.
pub spec fn sound_alike(a: Char, b: Char) -> Bool {
  a == b
    or letter_of(a) is some(one)
      and letter_of(b) is some(other)
      and one.vowel == other.vowel
      and rows_sound_alike(one.consonant.first, other.consonant.first)
}

spec fn rows_sound_alike(a: Char, b: Char) -> Bool {
  (a is 'ሀ' | 'ሐ' | 'ኀ' and b is 'ሀ' | 'ሐ' | 'ኀ')
    or (a is 'ሰ' | 'ሠ' and b is 'ሰ' | 'ሠ')
    or (a is 'አ' | 'ዐ' and b is 'አ' | 'ዐ')
    or (a is 'ጸ' | 'ፀ' and b is 'ጸ' | 'ፀ')
}
