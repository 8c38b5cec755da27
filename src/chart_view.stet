// The two halves of the letter before the cursor: a line while the officer types, and a chart while
// she changes them.
import extra/term_ui as ui
import extra/tui { Run, Style }
import ./app { App }
import ./chart
import ./keyboard
import ./letters { Consonant, Letter, Vowel }
import ./sounds

const rows_on_each_side = 2
const muted = Style { dim: true }
const chosen = Style { reverse: true, bold: true }

pub fn show_line(app: App) {
  letter = chart.current_letter(app.document) else return ui.label("")
  is_typed_by_vowel = letter.consonant is :glottal | :pharyngeal
  keys = if is_typed_by_vowel { "" } else { keyboard.consonant_keys(letter.consonant) }
  var runs = row_runs(keys, letter.consonant, letter)
  if app.document.char_before_cursor() is some(char) and sounds.same_sounding(char).size > 1 {
    runs.push(Run { text: "  {keyboard.next_row_key} same sound ", style: muted })
    for alike in sounds.same_sounding(char) { runs.push(cell(alike, alike == char)) }
  }

  ui.styled_text(runs, wraps: false)
}

pub fn show(edit app: App) {
  letter = chart.current_letter(app.document) else panic("the chart opens only on a letter")
  ui.panel("← → vowel   ↑ ↓ consonant   or type either", () => {
    headings = Vowel.all.map(vowel => " {keyboard.vowel_keys(vowel)}".pad_end(4)).join("")
    ui.label("     {headings}", style: muted)
    for distance in -rows_on_each_side..=rows_on_each_side {
      consonant = chart.row_from(letter.consonant, distance)
      ui.styled_text(row_runs(keyboard.consonant_keys(consonant), consonant, letter), wraps: false)
    }
  })

  if ui.is_pressed(:enter, help: "done") or ui.is_pressed(:escape) { app.screen = :report }
  if ui.is_pressed(:char(keyboard.next_row_key), help: "same sound") {
    app.next_same_sounding_row()
  }

  ui.on_event(event => {
    match event {
      :key(:left, :plain) => chart.step_vowel(edit app.document, -1)
      :key(:right, :plain) => chart.step_vowel(edit app.document, 1)
      :key(:up, :plain) => chart.step_consonant(edit app.document, -1)
      :key(:down, :plain) => chart.step_consonant(edit app.document, 1)
      :key(:char(key), :plain) => app.type_half(key)
      else => return false
    }

    true
  })
}

// A row of the chart, after the keys that type its consonant.
fn row_runs(keys: Str, consonant: Consonant, current: Letter) -> List<Run> {
  var runs: List<Run> = [Run { text: " {keys}".pad_end(5), style: muted }]
  for vowel in Vowel.all {
    letter = Letter { consonant, vowel }
    if letter.char() is some(char) { runs += [cell(char, letter == current), Run { text: " " }] }
  }

  runs
}

// Many fonts draw an Ethiopic letter wider than its column, so each has a space on both sides.
fn cell(char: Char, is_chosen: Bool) -> Run {
  Run { text: " {char} ", style: if is_chosen { chosen } else { Style {} } }
}
