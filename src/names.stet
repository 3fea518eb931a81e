// Fits a channel's name into the columns that a list has for it.
import unicode
import extra/tui { Run, Style }

// A tab's width would depend on where it's drawn, so it becomes one space.
pub fn as_drawn(text: Str) -> Text { text.replace("\t", " ") }

// The other functions here take a name in this form, with a run for each letter.
pub fn letters(name: Str, style: Style = Style {}) -> List<Run> {
  unicode.graphemes(as_drawn(name)).map(letter => Run { text: letter, style })
}

// A name that doesn't fit loses its middle, since long names often differ only at the end.
pub fn fitted(name: [Run], columns: Size) -> List<Run> {
  if tui.row_width(name) <= columns { return name }
  room = columns - 1
  start = name[..count_that_fit(name, room / 2)]
  end = name.last_items(count_that_fit(name.reversed(), room - tui.row_width(start)))
  start + [Run { text: "…", style: name[start.size].style }] + end
}

fn count_that_fit(name: [Run], columns: Int) -> Size {
  var used = 0
  for count, letter in name {
    used += tui.display_width(letter.text)
    if used > columns { return count }
  }

  name.size
}
