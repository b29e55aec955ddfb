// Fits a list of findings or steps into a pane, where each may take several lines.
import extra/tui { display_width }
import ./names { name_characters }

// `indent` is how far in each line but an item's first begins.
pub data Pane { width: Size, height: Size, indent: Size }

// One of the lines of the item at `position`.
pub data Line { position: Size, text: Text }

// Returns the lines of the selected item, and of as many whole items around it as fit. The selected
// one is kept in the middle, except near the ends of the list.
pub fn Pane.visible_lines(self, count: Size, selected: Size, item: fn(Size) -> Text) -> List<Line> {
  if @width == 0 or @height == 0 { return [] }
  var lines = @lines_of(selected, item(selected)), first = selected

  // This is how many lines can go above the selected item before the ones below get their turn.
  var room_above = min(@height / 2, @height - lines.size)
  while first > 0 {
    above = @lines_of(first - 1, item(first - 1))
    if above.size > room_above { break }
    (lines, first, room_above) = (above + lines, first - 1, room_above - above.size)
  }

  for position in selected + 1..count {
    below = @lines_of(position, item(position))
    if lines.size + below.size > @height { break }
    lines += below
  }

  for position in reverse 0..first {
    above = @lines_of(position, item(position))
    if lines.size + above.size > @height { break }
    lines = above + lines
  }

  lines
}

fn Pane.lines_of(self, position: Size, text: Str) -> List<Line> {
  @cut_to_height(@wrap(text)).map(line => Line { position, text: line })
}

// Text that fits on one line keeps its spacing. Other text has one space between words.
fn Pane.wrap(self, text: Str) -> List<Text> {
  if display_width(text) <= @width { return [text] }
  var lines = List<Text>(), line = Text(text[..text.bytes.skip(0, " ")])
  for word in text.words() {
    for at, piece in @pieces(word) {
      gap = if at == 0 and not line.is_blank() { " " } else { "" }
      if display_width("{line}{gap}{piece}") <= @width {
        line.add("{gap}{piece}")
      } else {
        // The indent gives way to a name that needs the room.
        indent = " ".repeat(min(@indent, @width - display_width(piece)))
        lines.push(replace(edit line, indent + piece))
      }
    }
  }

  lines + [line]
}

// Returns the parts of a word that a line may end between. One that's too wide can be parted from
// its brackets, but its name is only split if that's wider than the pane.
fn Pane.pieces(self, word: Str) -> List<Text> {
  if @indent + display_width(word) <= @width { return [word] }
  word.char_list().chunks_by(is_in_name).flat_map(run => {
    characters = run.map(c => "{c}")
    if is_in_name(run[0]) and run.size <= @width { [characters.join("")] } else { characters }
  })
}

fn is_in_name(c: Char) -> Bool { u8.of(Int(c)) is some(byte) and name_characters.has(byte) }

fn Pane.cut_to_height(self, take lines: List<Text>) -> List<Text> {
  if lines.size <= @height { return lines }
  lines.truncate(@height)

  // If the line is full, its last word makes room, unless that's all there is.
  edit last = lines[@height - 1]
  if display_width("{last} …") > @width and last.words().count() > 1 {
    last.truncate(last.cut_last(' ').0.size)
  }

  last = tui.truncate("{last} …", @width)
  lines
}
