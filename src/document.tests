type Few = Int where 0 <= it <= 5
type Action = insert(Text) | backspace | delete | move(Few) | end_step

test "undo goes back through the earlier texts to the first, and redo returns" (
  text: Text,
  actions: List<Action>,
) {
  var document = Document.new(text.char_list()), seen: List<List<Char>> = [text.char_list()]
  for action in actions {
    match action {
      :insert(more) => document.insert(more.char_list())
      :backspace => document.delete_before_cursor()
      :delete => document.delete_after_cursor()
      :move(position) => document.move_to(min(position, document.chars.size))
      :end_step => document.end_step()
    }

    seen.push(document.chars)
  }

  while document.undo() is not none { expect seen.has(document.chars) }
  expect document.chars == seen[0]
  while document.redo() is not none { expect seen.has(document.chars) }
  expect document.chars == seen[seen.size - 1]
}
