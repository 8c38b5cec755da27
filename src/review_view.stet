// The names that are spelled in more than one way, and each place where the selected one is used.
import unicode
import extra/term_ui as ui
import extra/tui { Run, Style }
import ./affixes { Affixes }
import ./app { App }
import ./encoding { text_of }
import ./groups { Group }
import ./letters { Letters }
import ./readings { Reading }
import ./review { Review, title_of }

const context_before = 14
const context_after = 60
const muted = Style { dim: true }

pub fn show(edit app: App) {
  :review(review) = edit app.screen else panic("this screen is shown only during a review")
  groups = copy review.groups
  if groups.value.is_empty() {
    ui.panel("Names", height: :fill, () => ui.text(review.summary))
  } else {
    ui.row(height: :fill, () => {
      ui.panel("Names", width: :percent(35), () => {
        review.select(ui.list("names", groups.value.size, review.selected, index => {
          ui.label(title_of(groups.value[index]))
        }))
      })

      show_group(edit review, groups.value[review.selected], app.document.chars, app.affixes)
    })

    if ui.is_pressed(:left) { review.step_spelling(-1) }
    if ui.is_pressed(:right) { review.step_spelling(1) }
    if ui.is_pressed(:enter, help: "pick") { app.pick_spelling() }
    if ui.is_pressed(:char('g'), help: "go to") { app.go_to_word() }
  }

  show_affixes(app.affixes)
  if ui.is_pressed(:char('i'), help: "ignore") { app.ignore_name() }
  if ui.is_pressed(:char('r'), help: "list ignored") { app.list_ignored_again() }
  if ui.is_pressed(:char('s'), help: "suffixes") { app.switch_suffixes() }
  if ui.is_pressed(:escape, help: "back") or ui.is_pressed(:char('g'), mods: :ctrl) {
    app.screen = :report
  }
}

fn show_affixes(affixes: Affixes) {
  ui.label("Prefixes: {spaced(affixes.prefixes)}", style: muted)
  listed = if affixes.suffixes.is_empty() { "none listed" } else { spaced(affixes.suffixes) }
  ui.label("Suffixes (s): {if affixes.uses_suffixes { listed } else { "off" }}", style: muted)
}

fn spaced(entries: [Letters]) -> Text { entries.map(entry => text_of(entry)).join(" ") }

fn show_group(edit review: Review, group: Group, chars: [Char], affixes: Affixes) {
  spelling = group.spellings[review.highlighted()].letters
  ui.column(width: :fill, () => {
    ui.panel("← → Spelling", () => ui.styled_text(spelling_runs(group, review.highlighted())))
    ui.panel("Tab: where it's used", height: :fill, () => {
      review.row = ui.list("readings", group.readings.size, review.row, row => {
        ui.styled_text(
          reading_runs(review, chars, affixes, group.readings[row], spelling),
          wraps: false,
        )
      })

      if ui.is_pressed(:char(' '), help: "leave out") {
        review.toggle_left_out(group.readings[review.row])
      }
    })
  })
}

fn spelling_runs(group: Group, highlighted: Size) -> List<Run> {
  var runs = List<Run>()
  for index, spelling in group.spellings {
    style = Style { reverse: index == highlighted, bold: index == highlighted }
    runs.push(Run { text: " {text_of(spelling.letters)} ", style })
    runs.push(Run { text: "×{spelling.count}  ", style: muted })
  }

  runs
}

// A word of the group among those around it, with what it would become.
fn reading_runs(
  review: Review,
  chars: [Char],
  affixes: Affixes,
  reading: Reading,
  spelling: [Char],
) -> List<Run> {
  before = one_line(chars[..reading.start].last_items(context_before))
  prefix = text_of(chars[reading.start..reading.name_start])
  suffix = text_of(chars[reading.name_end..reading.end])
  new_name = review.new_name(chars, affixes, reading, spelling)
  [
    Run { text: if review.is_left_out(reading) { "[ ] " } else { "[x] " } },
    Run { text: unicode.pad_start(before, context_before), style: muted },
    Run { text: prefix, style: Style { color: :cyan } },
    Run {
      text: text_of(chars[reading.name_start..reading.name_end]),
      style: Style { color: if new_name is none { :usual } else { :yellow }, bold: true },
    },
    Run { text: suffix, style: Style { color: :cyan } },
    Run {
      text: if new_name is some(name) { " → {prefix}{text_of(name)}{suffix}" } else { "" },
      style: Style { color: :green, bold: true },
    },
    Run { text: one_line(chars[reading.end..].first_items(context_after)), style: muted },
  ]
}

fn one_line(chars: [Char]) -> Text {
  text_of(chars.map(char => if char.is_space() { ' ' } else { char }))
}
