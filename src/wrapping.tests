import ./look

fn shown(text: Str, width: Size, height: Size = 9) -> List<Text> {
  Pane { width, height, indent: 2 }.visible_lines(1, 0, _ => Text(text)).map(line => line.text)
}

test "padding stays on a line that fits, and takes no room on one that doesn't" {
  expect shown(" 9 go    → on []", 16) == [" 9 go    → on []"]
  expect shown(" 9 go    → on []", 15) == [" 9 go → on []"]
  expect shown(" 9 go    → on []", 12) == [" 9 go → on", "  []"]
}

test "a name that fits its pane stays whole, at the cost of its indent and its brackets" {
  expect shown("1 [abcdef]", 10) == ["1 [abcdef]"]
  expect shown("1 → [abcdef]", 10) == ["1 →", "  [abcdef]"]
  expect shown("1 → [abcdefgh]", 10) == ["1 → [", "  abcdefgh", "  ]"]
  expect shown("1 → [abcdefghij]", 10) == ["1 → [", "abcdefghij", "  ]"]
  expect shown("1 → [abcdefghijk]", 10) == ["1 → [abcde", "  fghijk]"]
}

test "only an item that's taller than its pane ends in an ellipsis" {
  expect shown("1 one two six ten", 9, height: 2) == ["1 one two", "  six ten"]
  expect shown("1 one two six ten end", 9, height: 2) == ["1 one two", "  six …"]
  expect shown("1 one two six eleven", 9, height: 2) == ["1 one two", "  six …"]
  expect shown("1 abcdefghijk", 5, height: 2) == ["1 abc", "  de…"]
}

type Few = Int where 1 <= it <= 12

test "items of one line scroll as the table does" (count: Few, height: Few, choice: u8) {
  selected = choice % count
  lines = Pane { width: 9, height, indent: 2 }.visible_lines(count, selected, at => "{at}")
  first = look.first_visible(selected, count, height)
  expect lines.map(line => line.text) == List.filled_by(min(count, height), at => "{first + at}")
}
