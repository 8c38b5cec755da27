// The part of the report that's on the screen, and the cursor movements that depend on its size.
import ./encoding { position_after, position_before }
import ./wrapping { position_at, row_above, row_below, row_end, row_of, row_width }

pub type Motion = left | right | up | down | page_up | page_down | row_start | row_end | start | end

pub type Page {
  pub readonly top: Size = 0,  // the first row that's shown
  pub readonly columns: Size = 0,
  rows: Size = 1,
  // The cursor returns to this column after it has passed through a shorter row.
  goal: Goal? = none,
}

data Goal { column: Int, while_cursor_at: Size }

pub fn Page.new() -> Page { Page {} }

// Scrolls as little as it takes to show the cursor in a box of this size. The last column is kept
// free for a cursor that follows a full row.
pub fn Page.fit(edit self, chars: [Char], cursor: Size, columns: Size, rows: Size) {
  @columns = max(columns - 1, 0)
  @rows = max(rows, 1)
  highest = row_above(chars, cursor, @rows - 1, @columns)
  @top = row_of(chars, max(highest, min(@top, cursor)), @columns)
}

// Returns where the cursor goes.
pub fn Page.move(edit self, chars: [Char], cursor: Size, motion: Motion) -> Size {
  row = row_of(chars, cursor, @columns)
  new_row = match motion {
    :left => return position_before(chars, cursor)
    :right => return position_after(chars, cursor)
    :row_start => return row
    :row_end => return row_end(chars, row, @columns)
    :start => return 0
    :end => return chars.size
    :up => row_above(chars, cursor, 1, @columns)
    :down => row_below(chars, row, 1, @columns)
    :page_up => row_above(chars, cursor, @rows, @columns)
    :page_down => row_below(chars, row, @rows, @columns)
  }

  column = match @goal {
    some(goal) if goal.while_cursor_at == cursor => goal.column
    else => row_width(chars[row..cursor])
  }

  position = position_at(chars, new_row, column, @columns)
  @goal = Goal { column, while_cursor_at: position }
  position
}
