// Changing the letter before the cursor. Typing shares the backtick and the rule for a letter.
part of app

const no_such_letter = "Amharic has no letter with that consonant and that vowel."

pub fn App.open_chart(edit self) {
  if chart.current_letter(@document) is none {
    @notice = :warning("Put the cursor just after an Amharic letter first.")
  } else {
    @screen = :chart
  }
}

// In the chart, a key replaces the half of the letter that it stands for.
pub fn App.type_half(edit self, key: Char) {
  claim chart.only_current_letter_differs(old @document, @document)
  claim if chart.current_letter(old @document) is some(was)
      and letter_asked_for(was, old @pending, key).char() is not none {
    chart.current_letter(@document) == some(letter_asked_for(was, old @pending, key))
  } else {
    @document.chars == old @document.chars
  }

  pending = replace(edit @pending, :nothing)
  if keyboard.vowel_after(pending, key) is some((vowel, next)) {
    if chart.set_vowel(edit @document, vowel) {
      @pending = next
    } else {
      @notice = :warning(no_such_letter)
    }
  } else if keyboard.consonant_for(key) is some(consonant) {
    if not chart.set_consonant(edit @document, consonant) { @notice = :warning(no_such_letter) }
  }
}

// A vowel's key keeps the consonant, and a consonant's key keeps the vowel.
spec fn letter_asked_for(was: Letter, pending: Pending, key: Char) -> Letter {
  if keyboard.vowel_after(pending, key) is some((vowel, _)) {
    return Letter { consonant: was.consonant, vowel }
  }

  Letter { consonant: keyboard.consonant_for(key) else was.consonant, vowel: was.vowel }
}

// Respells the letter before the cursor.
pub fn App.next_same_sounding_row(edit self) {
  claim chart.only_current_letter_differs(old @document, @document)

  // The letter keeps its vowel and its sound.
  claim if (old @document).char_before_cursor() is some(was) {
    @document.char_before_cursor() is some(now) and sounds.sound_alike(was, now)
  }

  // It stays as it was only if no other letter sounds like it.
  claim if (old @document).char_before_cursor() is some(was)
      and @document.char_before_cursor() == some(was) {
    every other: Char { other == was or not sounds.sound_alike(was, other) }
  }

  char = @document.char_before_cursor() else return
  alike = sounds.same_sounding(char)
  if alike.size == 1 {
    @notice = :warning("No other letter sounds like this one.")
    return
  }

  at = alike.find(char) else panic("a letter sounds like itself")
  @document.replace_before_cursor(alike[(at + 1) % alike.size])
}
