// The state of the editor, and what the officer can do to it.
import ./affixes { Affixes }
import ./chart
import ./document { Document }
import ./encoding { byte_order_mark, text_of }
import ./groups { Group, find_groups }
import ./harmonize { harmonize, is_held_by_prefix, is_held_by_suffix, is_respelled, respelled }
import ./ignoring { Ignored, adds_spellings, groups_to_list, only_that_name_is_ignored }
import ./keyboard { Pending }
import ./letters { Letter }
import ./listing { Listing }
import ./page { Motion, Page }
import ./prefixes { is_in_prefix }
import ./readings { Reading, is_reading_of }
import ./review { Review, title_of }
import ./sounds
import ./suffixes { is_in_suffix }
import ./words { begins_unspaced_word }

pub data App {
  document: Document,
  saved: Frozen<List<Char>>,  // the report as it was last opened or saved
  affixes: Affixes,
  ignored: Ignored = Ignored.new(),
  screen: Screen = :report,
  question: Question? = none,
  request: Request? = none,
  has_quit: Bool = false,
  page: Page = Page.new(),
  types_latin: Bool = false,
  pending: Pending = :nothing,
  last_key: KeyKind = :other,
  notice: Notice? = none,  // shown until the next key
}

pub type Screen = report | chart | review(Review) | help

// Only the question remembers that she was quitting, so closing it calls that off.
pub type Question = quit_unsaved | file_changed(is_quitting: Bool) | save_failed(Text)

// Work on the file, which main does as soon as the key has been handled.
pub type Request = save | save_and_quit | overwrite | overwrite_and_quit | keep_copy

const how_to_type = "Type Amharic with Latin keys, as in selam. F1 lists them."
const no_such_letter = "Amharic has no letter with that consonant and that vowel."

pub type Notice = info(Text) | warning(Text)

pub fn App.new(take chars: List<Char>, take affixes: Affixes) -> App {
  claim result.document.chars == old chars and result.document.original == old chars
  claim result.saved.value == old chars

  var app = App { document: Document.new(chars), saved: Frozen.of(chars), affixes }
  listing = Listing.new(app.document.chars, app.affixes, app.ignored)
  app.notice = :info(listing.names_left() else how_to_type)
  app
}

pub fn App.has_unsaved_changes(self) -> Bool { @document.chars != @saved.value }

pub fn App.quit(edit self) {
  claim if @document.chars == @saved.value {
    @has_quit
  } else {
    @has_quit == old @has_quit and @question is some(:quit_unsaved)
  }

  if @has_unsaved_changes() { @question = :quit_unsaved } else { @has_quit = true }
}

pub fn App.ask_to(edit self, request: Request) {
  @question = none
  @request = request
}

pub fn App.mark_saved(edit self) {
  @saved = Frozen.of(@document.chars)
  listing = Listing.new(@document.chars, @affixes, @ignored)
  @notice = :info("Saved. {listing.summary(@document.chars, @affixes, @ignored)}")
}

// What a key is about to do, as far as the keys before it are concerned.
pub type KeyKind = typing | word_end | other

// Call this before any key is handled. Only typing carries on a letter that's waiting for its
// vowel, and typing is undone a word at a time.
pub fn App.begin_key(edit self, kind: KeyKind) {
  @notice = none
  if kind is not :typing { @pending = :nothing }
  if kind is not :typing or @last_key is :other { @document.end_step() }
  @last_key = kind
}

pub fn App.undo(edit self) {
  if @document.undo() is some(unmoved) {
    @refresh_screen(unmoved)
  } else {
    @notice = :warning("There's nothing to undo.")
  }
}

pub fn App.redo(edit self) {
  if @document.redo() is some(unmoved) {
    @refresh_screen(unmoved)
  } else {
    @notice = :warning("There's nothing to redo.")
  }
}

// Brings the screen in line with a report that has changed under it.
fn App.refresh_screen(edit self, unmoved: Size) {
  if @screen is :chart and chart.current_letter(@document) is none { @screen = :report }
  if edit @screen is :review(review) {
    review.follow_undo(@document.chars, @affixes, @ignored, unmoved)
  }
}

pub fn App.move(edit self, motion: Motion) {
  @document.move_to(@page.move(@document.chars, @document.cursor, motion))
}

pub fn App.type_key(edit self, key: Char) {
  // A key that adds no character leaves the letter its consonant, unless it's the backtick or the
  // W of hW.
  claim if not @types_latin
      and keyboard.completes_hw(key, (old @document).char_before_cursor(), old @pending) {
    chart.only_current_letter_differs(old @document, @document)
      and @document.char_before_cursor() == some('ኋ')
  } else if @document.chars.size == old @document.chars.size and key != keyboard.next_row_key {
    chart.only_current_letter_differs(old @document, @document)
      and (chart.current_letter(old @document) is none
        or chart.keeps_consonant(old @document, @document))
  }

  // Any other key adds one character at the cursor, and keeps the rest.
  claim if @document.chars.size != old @document.chars.size {
    @document.cursor == old @document.cursor + 1
      and @document.chars[..@document.cursor - 1] + @document.chars[@document.cursor..]
        == old @document.chars
  }

  // A consonant that has just been typed gets the vowel, if there's such a letter.
  claim if not @types_latin
      and old @pending is not :nothing
      and keyboard.vowel_after(old @pending, key) is not none
      and chart.current_letter(old @document) is some(was)
      and letter_asked_for(was, old @pending, key).char() is not none {
    chart.only_current_letter_differs(old @document, @document)
      and chart.current_letter(@document) == some(letter_asked_for(was, old @pending, key))
  }

  if @types_latin { return @insert_typed(key) }
  if key == keyboard.next_row_key { return @next_same_sounding_row() }
  (stroke, pending) = keyboard.press(key, @document.char_before_cursor(), @pending)
  @pending = pending
  match stroke {
    :insert(char) => @insert_typed(char)
    :replace(char) => @document.replace_before_cursor(char)
    :end_letter => {}
    :no_such_letter => @notice = :warning(no_such_letter)
  }
}

// A word after a space is undone with that space. Any other begins a step of its own, which leaves
// the punctuation with the word before it.
fn App.insert_typed(edit self, char: Char) {
  if begins_unspaced_word(@document.chars[..@document.cursor], char) { @document.end_step() }
  @document.insert([char])
}

pub fn App.open_chart(edit self) {
  if chart.current_letter(@document) is none {
    @notice = :warning("Put the cursor just after an Amharic letter first.")
  } else {
    @screen = :chart
  }
}

// In the chart, a key replaces the half of the letter that it stands for.
pub fn App.type_half(edit self, key: Char) {
  claim chart.only_current_letter_differs(old @document, @document)
  claim if chart.current_letter(old @document) is some(was)
      and letter_asked_for(was, old @pending, key).char() is not none {
    chart.current_letter(@document) == some(letter_asked_for(was, old @pending, key))
  } else {
    @document.chars == old @document.chars
  }

  pending = replace(edit @pending, :nothing)
  if keyboard.vowel_after(pending, key) is some((vowel, next)) {
    if chart.set_vowel(edit @document, vowel) {
      @pending = next
    } else {
      @notice = :warning(no_such_letter)
    }
  } else if keyboard.consonant_for(key) is some(consonant) {
    if not chart.set_consonant(edit @document, consonant) { @notice = :warning(no_such_letter) }
  }
}

// A vowel's key keeps the consonant, and a consonant's key keeps the vowel.
spec fn letter_asked_for(was: Letter, pending: Pending, key: Char) -> Letter {
  if keyboard.vowel_after(pending, key) is some((vowel, _)) {
    return Letter { consonant: was.consonant, vowel }
  }

  Letter { consonant: keyboard.consonant_for(key) else was.consonant, vowel: was.vowel }
}

// Respells the letter before the cursor.
pub fn App.next_same_sounding_row(edit self) {
  claim chart.only_current_letter_differs(old @document, @document)

  // The letter keeps its vowel and its sound.
  claim if (old @document).char_before_cursor() is some(was) {
    @document.char_before_cursor() is some(now) and sounds.sound_alike(was, now)
  }

  // It stays as it was only if no other letter sounds like it.
  claim if (old @document).char_before_cursor() is some(was)
      and @document.char_before_cursor() == some(was) {
    every other: Char { other == was or not sounds.sound_alike(was, other) }
  }

  char = @document.char_before_cursor() else return
  alike = sounds.same_sounding(char)
  if alike.size == 1 {
    @notice = :warning("No other letter sounds like this one.")
    return
  }

  at = alike.find(char) else panic("a letter sounds like itself")
  @document.replace_before_cursor(alike[(at + 1) % alike.size])
}

// A terminal sends a pasted line break as CR, LF or both, and a copied file may bring its
// byte-order mark.
pub fn App.paste(edit self, text: Str) {
  if @screen is not :report {
    @notice = :warning("Nothing was pasted. Go back to the report first.")
    return
  }

  lines = text.trim_prefix(byte_order_mark).replace("\r\n", "\n").replace("\r", "\n")
  @document.insert(lines.char_list())
}

pub fn App.open_review(edit self) {
  @screen = :review(Review.new(@document.chars, @affixes, @ignored))
}

// Turns suffixes on or off, from the list of names.
pub fn App.switch_suffixes(edit self) {
  claim identical(@document, old @document)
  claim if old @screen is :review(_) {
    @affixes == Affixes { ..old @affixes, uses_suffixes: not old @affixes.uses_suffixes }
      and @screen is :review(now)
      and now.groups.value == groups_to_list(@document.chars, @affixes, @ignored)
  }

  :review(review) = edit @screen else return
  @affixes.uses_suffixes = not @affixes.uses_suffixes
  review.rebuild(@document.chars, @affixes, @ignored, done: none)
}

// Takes the selected name off the list, and goes on to the next name.
pub fn App.ignore_name(edit self) {
  claim identical(@document, old @document)
  claim if old @screen is :review(shown) and shown.group() is some(selected) {
    adds_spellings(@document.chars, @affixes, shown.groups.value, old @ignored, selected, @ignored)
  } else {
    identical(self, old self)
  }

  // That name leaves the list, no other does, and none joins it.
  claim if old @screen is :review(shown)
      and shown.groups.value == groups_to_list(@document.chars, @affixes, old @ignored)
      and shown.group() is some(selected) {
    @screen is :review(now) and every group: Group {
      now.groups.value.has(group) == (shown.groups.value.has(group) and group != selected)
    }
  }

  :review(review) = edit @screen else return
  group = copy (review.group() else return)
  @ignored.add(@document.chars, @affixes, review.groups.value, group)
  prove every other: Group {
    if review.groups.value == groups_to_list(@document.chars, @affixes, old @ignored) {
      groups_to_list(@document.chars, @affixes, @ignored).has(other)
        == (groups_to_list(@document.chars, @affixes, old @ignored).has(other) and other != group)
    }
  } by {
    only_that_name_is_ignored(@document.chars, @affixes, old @ignored, group, @ignored, other)
  }

  @notice = :info("{title_of(group)} is ignored. Press r to list it again.")
  review.rebuild(@document.chars, @affixes, @ignored, done: group)
}

pub fn App.list_ignored_again(edit self) {
  claim identical(@document, old @document)
  claim if old @screen is :review(_) and not (old @ignored).is_empty() {
    @ignored.is_empty()
      and @screen is :review(now)
      and now.groups.value == find_groups(@document.chars, @affixes)
  } else {
    identical(self, old self)
  }

  :review(review) = edit @screen else return
  if @ignored.is_empty() { return }
  @ignored = Ignored.new()
  review.rebuild(@document.chars, @affixes, @ignored, done: none)
}

// Gives the selected name the selected spelling, and goes on to the next name.
pub fn App.pick_spelling(edit self) {
  spec before = old @document.chars
  claim if old @screen is :review(shown)
      and shown.group() is some(selected)
      and selected.spellings.get(shown.highlighted()) is some(picked) {
    changes_only_the_name(before, @document.chars, @affixes, shown, selected, picked.letters)
      and respells_each_word(before, @document.chars, @affixes, shown, selected, picked.letters)
  } else {
    @document.chars == old @document.chars
  }

  claim @document.cursor == old @document.cursor

  :review(review) = edit @screen else return
  group = copy (review.group() else return)
  spelling = group.spellings[review.highlighted()].letters
  included = group.readings.filter(reading => not review.is_left_out(reading))
  @notice = describe_pick(@document.chars, @affixes, included, spelling)
  cursor = @document.cursor
  harmonize(edit @document, @affixes, included, spelling)

  // Only the included names changed, and none of those is left out.
  prove every reading in included {
    group.readings.has(reading) and not review.is_left_out(reading)
  }

  // Rebuilding the list doesn't touch the report, so the claim is settled here.
  prove changes_only_the_name(before, @document.chars, @affixes, review, group, spelling)

  @document.move_to(cursor)
  review.remember_pick(group, spelling)
  review.rebuild(@document.chars, @affixes, @ignored, done: group)
}

// A character changes only into one that sounds the same. It's in the name of a word of the group
// that isn't left out, and in no listed prefix or suffix of that word.
spec fn changes_only_the_name(
  before: [Char],
  after: [Char],
  affixes: Affixes,
  review: Review,
  group: Group,
  spelling: [Char],
) -> Bool {
  after.size == before.size and every at in 0..before.size {
    after[at] == before[at]
      or sounds.sound_of(after[at]) == sounds.sound_of(before[at])
        and any reading in group.readings {
          reading.name_start <= at < reading.name_end
            and is_reading_of(before, affixes, reading, spelling.map(char => sounds.sound_of(char)))
            and not review.is_left_out(reading)
            and not is_in_prefix(before, affixes, reading.word(), at)
            and not is_in_suffix(before, affixes, reading.word(), at)
        }
  }
}

spec fn respells_each_word(
  before: [Char],
  after: [Char],
  affixes: Affixes,
  review: Review,
  group: Group,
  spelling: [Char],
) -> Bool {
  every reading in group.readings {
    review.is_left_out(reading) or every at in reading.name_start..reading.name_end {
      after.get(at) is some(now) and is_respelled(before, affixes, reading, spelling, at, now)
    }
  }
}

fn describe_pick(chars: [Char], affixes: Affixes, included: [Reading], spelling: [Char]) -> Notice {
  changed = included.count(
    reading => respelled(chars, affixes, reading, spelling)
      != chars[reading.name_start..reading.name_end]
  )
  by_prefix = included.count(reading => is_held_by_prefix(chars, affixes, reading, spelling))
  by_suffix = included.count(reading => is_held_by_suffix(chars, affixes, reading, spelling))

  var text = "{text_of(spelling)}: {changed.with_noun("word", "words")} respelled."
  if changed > 0 { text.add(" Ctrl-Z undoes it.") }
  if by_prefix > 0 {
    text.add(" {by_prefix.with_noun("word keeps", "words keep")} a listed prefix.")
  }

  if by_suffix > 0 {
    text.add(" {by_suffix.with_noun("word keeps", "words keep")} a listed suffix.")
  }

  if by_prefix + by_suffix == 0 { :info(text) } else { :warning(text) }
}

pub fn App.go_to_word(edit self) {
  :review(review) = @screen else return
  group = review.group() else return
  @document.move_to(group.readings[review.row].end)
  @screen = :report
}
