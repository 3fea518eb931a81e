// Fits a channel's name into the columns that a list has for it, so that it can't pass for another.
import unicode
import extra/tui { Run, Style }

const ellipsis = "…"

// Returns the text as it looks on the screen. A tab's width would depend on where it's drawn, so it
// becomes one space.
pub fn as_drawn(text: Str) -> Text {
  var drawn = ""
  for char in text.trim_end().chars {
    drawn.push_char(if char == '\t' { ' ' } else if char.is_unsafe_to_print() { '?' } else { char })
  }

  drawn
}

// The other functions here take a name in this form, with a run for each letter.
pub fn letters(name: Str, style: Style = Style {}) -> List<Run> {
  unicode.graphemes(as_drawn(name)).map(letter => Run { text: letter, style })
}

// Every channel's name as it's drawn, sorted, and the same with each name's bytes reversed. So
// those with a given start, or a given end, are quick to find.
pub type Names { forward: List<List<u8>>, backward: List<List<u8>> }

pub fn Names.new(all: [Text]) -> Names {
  var forward = all.map(name => as_drawn(name).into_bytes())
  var backward = forward.map(name => name.reversed())
  forward.sort()
  backward.sort()
  Names { forward, backward }
}

// Returns the name whole, or else without its middle, its start or its end. It's none if each of
// those would leave what could be another channel's name.
pub fn Names.one_line(self, name: [Run], columns: Size) -> List<Run>? {
  if tui.row_width(name) <= columns { return name }
  for start_columns in [(columns - 1) / 2, 0, columns - 1] {
    (start, end) = ends(name, columns, start_columns)
    if @only_one_has(text_of(start), text_of(end)) { return shortened(name, start, end) }
  }

  none
}

// Returns the name on one line if that tells it from the others, or else whole on several. If there
// aren't enough lines for that, it just loses its middle.
pub fn Names.lines(self, name: [Run], columns: Size, max_lines: Int) -> List<List<Run>> {
  if @one_line(name, columns) is some(line) { return [line] }
  if wrapped(name, columns, max_lines) is some(lines) { return lines }
  (start, end) = ends(name, columns, (columns - 1) / 2)
  [shortened(name, start, end)]
}

// Takes the start and the end of a channel's name.
fn Names.only_one_has(self, start: Str, end: Str) -> Bool {
  // An ellipsis of the name's own would be read as any text too.
  if start.contains(ellipsis) or end.contains(ellipsis) { return false }
  with_start = starting_with(@forward, start)
  with_end = starting_with(@backward, end.bytes.reversed())
  if with_start.size <= with_end.size {
    only_one_ends_with(with_start, end)
  } else {
    only_one_ends_with(with_end, start.bytes.reversed())
  }
}

fn starting_with(sorted: [List<u8>], start: [u8]) -> [List<u8>] {
  from sorted

  rest = sorted[sorted.partition_point(name => name[..] < start)..]
  rest[..rest.partition_point(name => name.starts_with(start))]
}

fn only_one_ends_with(names: [List<u8>], end: [u8]) -> Bool {
  first = names.find_where(name => name.ends_with(end)) else return false
  not names[first + 1..].any(name => name.ends_with(end))
}

// Returns what there's room for of a name that's too long, before and after an ellipsis.
fn ends(name: [Run], columns: Size, start_columns: Int) -> ([Run], [Run]) {
  start = name[..count_that_fit(name, start_columns)]
  (start, name.last_items(count_that_fit(name.reversed(), columns - 1 - tui.row_width(start))))
}

fn shortened(name: [Run], start: [Run], end: [Run]) -> List<Run> {
  start + [Run { text: ellipsis, style: name[start.size].style }] + end
}

// The lines after the first are indented, so that they don't pass for other names.
fn wrapped(name: [Run], columns: Size, max_lines: Int) -> List<List<Run>>? {
  var lines = List<List<Run>>(), done: Size = 0
  while done < name.size {
    if lines.size >= max_lines { return none }
    indent: List<Run> = if lines.is_empty() { [] } else { [Run { text: " " }] }
    count = count_that_fit(name[done..], columns - indent.size)
    lines.push(indent + name[done..done + count])
    done += count
  }

  lines
}

fn count_that_fit(name: [Run], columns: Int) -> Size {
  var used = 0
  for count, letter in name {
    used += tui.display_width(letter.text)
    if used > columns { return count }
  }

  name.size
}

fn text_of(name: [Run]) -> Text { name.map(letter => letter.text).join("") }
