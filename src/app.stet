// The state of the editor, and what the officer can do to it on any screen. The parts have what she
// can do on each.
part app/typing, app/chart, app/names, app/picking

import ./affixes { Affixes }
import ./chart
import ./document { Document }
import ./encoding { byte_order_mark, text_of }
import ./groups { Group, find_groups }
import ./harmonize { harmonize, is_held_by_prefix, is_held_by_suffix, is_respelled, respelled }
import ./ignoring { Ignored, adds_spellings, groups_to_list }
import ./keyboard { Pending }
import ./letters { Letter }
import ./listing { Listing }
import ./page { Motion, Page }
import ./prefixes { is_in_prefix }
import ./readings { Reading, is_reading_of }
import ./review { Review, title_of }
import ./sounds
import ./suffixes { is_in_suffix }
import ./undo_steps { KeyKind }

pub data App {
  document: Document,
  saved: Frozen<List<Char>>,  // the report as it was last opened or saved
  affixes: Affixes,
  ignored: Ignored = Ignored.new(),
  screen: Screen = :report,
  question: Question? = none,
  request: Request? = none,
  has_quit: Bool = false,
  page: Page = Page.new(),
  types_latin: Bool = false,
  pending: Pending = :nothing,
  last_key: KeyKind = :other,
  notice: Notice? = none,  // shown until the next key
}

pub type Screen = report | chart | review(Review) | help

// `file_changed` holds the save that she can go ahead with. Only that remembers that she was
// quitting, so closing the question calls it off.
pub type Question = quit_unsaved | file_changed(Save) | save_failed(Text)

// Work on the file, which main does as soon as the key has been handled.
pub type Request = save(Save) | keep_copy

pub data Save {
  overwrites: Bool = false,  // even if something else has changed the file
  quits: Bool = false,       // once the save has succeeded
}

const how_to_type = "Type Amharic with Latin keys, as in selam. F1 lists them."

pub type Notice = info(Text) | warning(Text)

pub fn App.new(take chars: List<Char>, take affixes: Affixes) -> App {
  claim result.document.chars == old chars and result.document.original == old chars
  claim result.saved.value == old chars

  var app = App { document: Document.new(chars), saved: Frozen.of(chars), affixes }
  listing = Listing.new(app.document.chars, app.affixes, app.ignored)
  app.notice = :info(listing.names_left() else how_to_type)
  app
}

pub fn App.has_unsaved_changes(self) -> Bool { @document.chars != @saved.value }

pub fn App.quit(edit self) {
  claim if @document.chars == @saved.value {
    @has_quit
  } else {
    @has_quit == old @has_quit and @question is some(:quit_unsaved)
  }

  if @has_unsaved_changes() { @question = :quit_unsaved } else { @has_quit = true }
}

pub fn App.ask_to(edit self, request: Request) {
  @question = none
  @request = request
}

pub fn App.mark_saved(edit self) {
  @saved = Frozen.of(@document.chars)
  listing = Listing.new(@document.chars, @affixes, @ignored)
  @notice = :info("Saved. {listing.summary(@document.chars, @affixes, @ignored)}")
}

// Call this before any key is handled. Only a character carries on a letter that's waiting for its
// vowel.
pub fn App.begin_key(edit self, key: KeyKind) {
  @notice = none
  if key is not :character { @pending = :nothing }
  undo_steps.begin_key(edit @document, @last_key, key)
  @last_key = key
}

pub fn App.undo(edit self) {
  if @document.undo() is some(unmoved) {
    @refresh_screen(unmoved)
  } else {
    @notice = :warning("There's nothing to undo.")
  }
}

pub fn App.redo(edit self) {
  if @document.redo() is some(unmoved) {
    @refresh_screen(unmoved)
  } else {
    @notice = :warning("There's nothing to redo.")
  }
}

// Brings the screen in line with a report that has changed under it.
fn App.refresh_screen(edit self, unmoved: Size) {
  if @screen is :chart and chart.current_letter(@document) is none { @screen = :report }
  if edit @screen is :review(review) {
    review.follow_undo(@document.chars, @affixes, @ignored, unmoved)
  }
}

pub fn App.move(edit self, motion: Motion) {
  @document.move_to(@page.move(@document.chars, @document.cursor, motion))
}
