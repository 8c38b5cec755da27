// The keys, and how to type each letter.
import extra/term_ui as ui
import extra/tui { Style }
import ./app { App }
import ./keyboard
import ./letters { Consonant, Letter, Vowel }

const heading = Style { bold: true, color: :cyan }

const other_typing = """
  A vowel alone: a አ  u ኡ  i ኢ  A ኣ  E ኤ  e እ  o ኦ
  Punctuation:   : ፡  :: ።  , ፣  ; ፤
  ` steps the last letter through the rows that sound the same: a` is ዐ.
  hW types the rounded letters of ኀ: hWa is ኋ, as in behWala, በኋላ.
  ' ends a letter, so that a vowel can follow it: mel'ak is መልአክ.
  """

const commands = """
  Ctrl-G  list the names that are spelled in more than one way
          s there turns suffixes on or off: on, ሐይቁ and ሀይቅን are one name
          i there ignores a name that's right, and r lists the ignored again
  Ctrl-E  change the vowel or the consonant of the letter before the cursor
  Ctrl-T  switch between typing Amharic and Latin
  Ctrl-Z  undo    Ctrl-Y  redo    Ctrl-S  save    Ctrl-Q  quit
  """

pub fn show(edit app: App) {
  ui.scroll("help", () => {
    ui.label("Type a consonant…", style: heading)
    rows = Consonant.all.filter(consonant => consonant is not :glottal | :pharyngeal)
    for line in rows.chunks(11) {
      ui.text(line.map(row => entry(keyboard.consonant_keys(row), row, :silent, 7)).join(""))
    }

    ui.label("…and then its vowel", style: heading)
    for line in Vowel.all.chunks(7) {
      ui.text(line.map(vowel => entry("k{keyboard.vowel_keys(vowel)}", :k, vowel, 8)).join(""))
    }

    ui.label("")
    ui.text(other_typing)
    ui.label("")
    ui.label("Commands", style: heading)
    ui.text(commands)
  })

  if ui.is_pressed(:escape, help: "back") or ui.is_pressed(:function(1)) { app.screen = :report }
}

fn entry(keys: Str, consonant: Consonant, vowel: Vowel, width: Size) -> Text {
  char = Letter { consonant, vowel }.char() else panic("the help lists only letters that exist")
  "{keys.pad_start(width - 5)} {char}   "
}
