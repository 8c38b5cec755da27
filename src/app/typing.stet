// Typing and pasting in the report.
part of app

pub fn App.type_key(edit self, key: Char) {
  // A key that adds no character leaves the letter its consonant, unless it's the backtick or the
  // W of hW.
  claim if not @types_latin
      and keyboard.completes_hw(key, (old @document).char_before_cursor(), old @pending) {
    chart.only_current_letter_differs(old @document, @document)
      and @document.char_before_cursor() == some('ኋ')
  } else if @document.chars.size == old @document.chars.size and key != keyboard.next_row_key {
    chart.only_current_letter_differs(old @document, @document)
      and (chart.current_letter(old @document) is none
        or chart.keeps_consonant(old @document, @document))
  }

  // Any other key adds one character at the cursor, and keeps the rest.
  claim if @document.chars.size != old @document.chars.size {
    @document.cursor == old @document.cursor + 1
      and @document.chars[..@document.cursor - 1] + @document.chars[@document.cursor..]
        == old @document.chars
  }

  // A consonant that has just been typed gets the vowel, if there's such a letter.
  claim if not @types_latin
      and old @pending is not :nothing
      and keyboard.vowel_after(old @pending, key) is not none
      and chart.current_letter(old @document) is some(was)
      and letter_asked_for(was, old @pending, key).char() is not none {
    chart.only_current_letter_differs(old @document, @document)
      and chart.current_letter(@document) == some(letter_asked_for(was, old @pending, key))
  }

  if @types_latin { return undo_steps.insert_typed(edit @document, key) }
  if key == keyboard.next_row_key { return @next_same_sounding_row() }
  (stroke, pending) = keyboard.press(key, @document.char_before_cursor(), @pending)
  @pending = pending
  match stroke {
    :insert(char) => undo_steps.insert_typed(edit @document, char)
    :replace(char) => @document.replace_before_cursor(char)
    :end_letter => {}
    :no_such_letter => @notice = :warning(no_such_letter)
  }
}

// A terminal sends a pasted line break as CR, LF or both, and a copied file may bring its
// byte-order mark.
pub fn App.paste(edit self, text: Str) {
  if @screen is not :report {
    @notice = :warning("Nothing was pasted. Go back to the report first.")
    return
  }

  lines = text.trim_prefix(byte_order_mark).replace("\r\n", "\n").replace("\r", "\n")
  @document.insert(lines.char_list())
}
