// Lays out lists whose rows take more lines when they need them, and draws only whole rows.
import extra/term_ui as ui
import extra/tui { Run, Style }
import ./names { Names }

pub type Line = List<Run>

// A shortened name keeps 12 columns, beside its "…" and the one that a wide letter may leave empty.
const min_name_columns = 14

// A unit that's cut keeps a letter, even a wide one, and its "…".
const min_unit_columns = 3

// The lines after a row's first are indented, so that they don't pass for other rows.
const indent = 2

// The room that a list has for its heading and its rows.
pub data Room { columns: Size, lines: Size }

// One of the columns after the name.
pub data Column {
  title: Text = "",
  align: ui.Align = :left,
  // A table starts from this width, and widens the column for its rows.
  width: Size = 0,
  // A status stays beside the name when a row is spread.
  is_status: Bool = false,
}

// The columns of a list that's `width` wide.
pub type Table {
  names: Frozen<Names>,
  width: Size,
  columns: List<Column>,
  least_name_width: Size = "Channel".size,
}

pub fn Table.new(names: Frozen<Names>, width: Size, columns: [Column]) -> Table {
  Table { names, width, columns }
}

// Widens the columns for a row, unless that would crowd out the names. Such a row is spread, and
// leaves the others as they are.
pub fn Table.make_room(edit self, name: Str, cells: [Run]) {
  name_width = max(@least_name_width, min(tui.display_width(name), min_name_columns))
  widths = List.filled_by(cells.size, at => max(@columns[at].width, width_of(cells[at])))
  if name_width + widths.sum(width => width + 1) > @width { return }
  @least_name_width = name_width
  for at, width in widths { @columns[at].width = width }
}

fn Table.name_columns(self) -> Size { max(@width - @columns.sum(column => column.width + 1), 0) }

pub fn Table.heading(self) -> Line {
  style = Style { bold: true }
  titles = @columns.flat_map(column => column.aligned(Run { text: column.title, style }))
  padded([Run { text: "Channel", style }], @name_columns()) + titles
}

// Returns the row on one line, or none if it has to be spread.
pub fn Table.one_line(self, name: [Run], cells: [Run]) -> Line? {
  name_columns = @name_columns()
  if name_columns < min(tui.row_width(name), min_name_columns) { return none }
  var line = padded(try @names.one_line(name, name_columns), name_columns)
  for at, column in @columns {
    if width_of(cells[at]) > column.width { return none }
    line += column.aligned(cells[at])
  }

  line
}

// Returns a row that's spread: its name and its status, and then the lines that go below them.
pub fn Table.spread(self, name: [Run], cells: [Run], below: [Line], max_lines: Size) -> List<Line> {
  var status = List<Run>()
  for at, column in @columns {
    if column.is_status { status += column.aligned(cells[at]) }
  }

  name_columns = max(@width - tui.row_width(status), min(@width, min_name_columns))
  var lines = @names.lines(name, name_columns, max_lines - below.size)
  last = lines.pop() else panic("a name takes a line")
  lines + [padded(last, name_columns) + status] + below
}

// Returns lines to go below a spread row's name. A word is only cut if it's wider than the list.
pub fn Table.spread_words(self, words: [Run]) -> List<Line> {
  var lines = List<Line>()
  for word in words {
    if word.text.is_empty() { continue }
    left = @width - width_of(word)
    if edit lines.last() is some(line) and tui.row_width(line) < left {
      line.extend([spaces(1), word])
    } else {
      lines.push([spaces(min(indent, left)), word])
    }
  }

  lines
}

// Returns a spread row's unit, cut to fit after these words, or else on a line of its own.
pub fn Table.unit_after(self, words: [Run], unit: Run) -> Run {
  left = @width - indent - words.sum(word => width_of(word) + 1)
  columns = if left >= min_unit_columns { left } else { max(@width - indent, 0) }
  Run { ..unit, text: tui.truncate(unit.text, columns) }
}

// Includes the gap before the cell.
fn Column.aligned(self, cell: Run) -> Line {
  spare = @width - width_of(cell)
  if @align is :right { [spaces(1 + spare), cell] } else { [spaces(1), cell, spaces(spare)] }
}

fn padded(take line: Line, columns: Size) -> Line {
  line.push(spaces(columns - tui.row_width(line)))
  line
}

fn spaces(count: Int) -> Run { Run { text: " ".repeat(max(count, 0)) } }

fn width_of(cell: Run) -> Size { tui.display_width(cell.text) }

// The rows that are in view, from the row at `first`.
pub data Page { first: Size, rows: List<List<Line>> }

fn Page.end(self) -> Size { @first + @rows.size }

fn Page.height(self) -> Size { @rows.sum(lines => lines.size) }

// Returns the whole rows that fit around the selected one, scrolling as little as it can from
// `top`. Only a selected row that's taller than the page is cut.
fn Page.around(
  selected: Size,
  top: Size,
  count: Size,
  height: Size,
  lines_of: fn(Size) -> List<Line>,
) -> Page {
  if selected >= count or height == 0 { return Page { first: 0, rows: [] } }
  var page = Page { first: selected, rows: [lines_of(selected).first_items(height)] }
  page.grow_up(top, height, lines_of)
  while page.end() < count {
    below = lines_of(page.end())
    if page.height() + below.size > height { return page }
    page.rows.push(below)
  }

  page.grow_up(0, height, lines_of)
  page
}

fn Page.grow_up(edit self, top: Size, height: Size, lines_of: fn(Size) -> List<Line>) {
  while @first > top {
    above = lines_of(@first - 1)
    if @height() + above.size > height { return }
    @rows.insert(0, above)
    @first -= 1
  }
}

// Draws a list, and returns its selected row and what's in view. Half of a row could be a value
// with no name, so the list is made just as tall as the rows that fit.
pub fn show(
  name: Str,
  count: Size,
  selected: Size,
  room: Room,
  heading: Line? = none,
  takes_focus: Bool = true,
  lines_of: fn(Size) -> List<Line>,
) -> (Size, Page) {
  chosen = min(selected, max(count - 1, 0))
  var lines_left = room.lines

  // The heading gives way to the selected row.
  if heading is some(line) and chosen < count and lines_of(chosen).size < room.lines {
    ui.styled_text(line, wraps: false)
    lines_left -= 1
  }

  in_view = ui.visible_items(name)
  page = Page.around(chosen, in_view.0, count, lines_left, lines_of)
  height: ui.Length = if page.rows.size == count { :fill } else { :fixed(page.height()) }
  moved_to = ui.list(name, count, selected, takes_focus, :fill, height, row => {
    // Rows near the page are laid out too, though they aren't in view.
    for line in page.rows.get(row - page.first) else [List<Run>()] {
      ui.styled_text(line, wraps: false)
    }
  })

  // The widget scrolls by lines. It's only told once, since asking in each pass holds up the
  // layout.
  //
  // term_ui's docs only promise `scroll_to` for a `scroll_list`. It works on a `list` too, but
  // check the tests of lists that scroll after an upgrade.
  wanted = (page.first, page.end())
  if ui.has_changed("{name} in view", "{in_view} {wanted}") and in_view != wanted {
    ui.scroll_to(name, page.first)
  }

  (moved_to, page)
}
