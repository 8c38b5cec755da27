// The state of the editor, and what the officer can do to it.
import ./document { Document }
import ./page { Motion, Page }

pub data App { document: Document, page: Page = Page.new() }

pub fn App.new(take chars: List<Char>) -> App { App { document: Document.new(chars) } }

pub fn App.move(edit self, motion: Motion) {
  @document.move_to(@page.move(@document.chars, @document.cursor, motion))
}
