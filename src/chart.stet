// Moves the letter before the cursor around the chart of the alphabet, one half at a time.
import ./document { Document }
import ./letters { Consonant, Letter, Vowel, letter_of, with_consonant, with_vowel }

pub fn current_letter(document: Document) -> Letter? {
  letter_of(try document.char_before_cursor())
}

// Returns false if there's no such letter.
pub fn set_vowel(edit document: Document, vowel: Vowel) -> Bool {
  claim only_current_letter_differs(old document, document)
  claim if not result { document.chars == old document.chars }
  claim if result {
    current_letter(old document) is some(was)
      and current_letter(document) == some(Letter { consonant: was.consonant, vowel })
  }

  claim if current_letter(old document) is some(was) {
    result == (Letter { consonant: was.consonant, vowel }.char() is not none)
  }

  char = document.char_before_cursor() else return false
  document.replace_before_cursor(with_vowel(char, vowel) else return false)
  true
}

// Returns false if there's no such letter.
pub fn set_consonant(edit document: Document, consonant: Consonant) -> Bool {
  claim only_current_letter_differs(old document, document)
  claim if not result { document.chars == old document.chars }
  claim if result {
    current_letter(old document) is some(was)
      and current_letter(document) == some(Letter { consonant, vowel: was.vowel })
  }

  claim if current_letter(old document) is some(was) {
    result == (Letter { consonant, vowel: was.vowel }.char() is not none)
  }

  char = document.char_before_cursor() else return false
  document.replace_before_cursor(with_consonant(char, consonant) else return false)
  true
}

// There was a letter before the cursor, and it still has its consonant.
pub spec fn keeps_consonant(before: Document, after: Document) -> Bool {
  current_letter(before) is some(was)
    and current_letter(after) is some(now)
    and now.consonant == was.consonant
}

pub spec fn keeps_vowel(before: Document, after: Document) -> Bool {
  current_letter(before) is some(was)
    and current_letter(after) is some(now)
    and now.vowel == was.vowel
}

pub spec fn only_current_letter_differs(before: Document, after: Document) -> Bool {
  after.cursor == before.cursor
    and after.chars.size == before.chars.size
    and every at in 0..before.chars.size {
      at == before.cursor - 1 or after.chars[at] == before.chars[at]
    }
}

// The steps go round the chart's edges, and pass over its gaps.
pub type Direction = Int where it == -1 or it == 1

pub fn step_vowel(edit document: Document, direction: Direction) {
  claim only_current_letter_differs(old document, document)
  claim if current_letter(old document) is none {
    document.chars == old document.chars
  } else {
    keeps_consonant(old document, document) and not keeps_vowel(old document, document)
  }

  letter = current_letter(document) else return
  for distance in 1..Vowel.all.size {
    // Every row has the vowels e and u, so the search never gets past either.
    invariant document.chars == old document.chars and document.cursor == old document.cursor
    invariant not is_passed(Int(letter.vowel), Int(Vowel.e), direction, distance, Vowel.all.size)
    invariant not is_passed(Int(letter.vowel), Int(Vowel.u), direction, distance, Vowel.all.size)

    vowel = Vowel.all[(Int(letter.vowel) + direction * distance).floor_mod(Vowel.all.size)]
    if set_vowel(edit document, vowel) { return }
  }
}

pub fn step_consonant(edit document: Document, direction: Direction) {
  claim only_current_letter_differs(old document, document)
  claim if current_letter(old document) is none {
    document.chars == old document.chars
  } else {
    keeps_vowel(old document, document) and not keeps_consonant(old document, document)
  }

  letter = current_letter(document) else return
  for distance in 1..Consonant.all.size {
    // The rows of q and k have every vowel, so the search never gets past either.
    invariant document.chars == old document.chars and document.cursor == old document.cursor
    invariant not is_passed(
      Int(letter.consonant),
      Int(Consonant.q),
      direction,
      distance,
      Consonant.all.size,
    )
    invariant not is_passed(
      Int(letter.consonant),
      Int(Consonant.k),
      direction,
      distance,
      Consonant.all.size,
    )

    if set_consonant(edit document, row_from(letter.consonant, direction * distance)) { return }
  }
}

// Whether going round a ring of `size` places reaches `place` in fewer steps than `distance`.
spec fn is_passed(start: Int, place: Int, direction: Int, distance: Int, size: Int) -> Bool {
  ahead = if direction > 0 { place - start } else { start - place }
  (if ahead > 0 { ahead } else { ahead + size }) < distance
}

pub fn row_from(consonant: Consonant, distance: Int) -> Consonant {
  Consonant.all[(Int(consonant) + distance).floor_mod(Consonant.all.size)]
}
