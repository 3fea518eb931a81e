import ./samples { named_beacon }

// Names are spelled from so few pieces that they often match each other.
const pieces: List<Text> = ["a", "A", "1", "2", " ", " 1", " 2", "_", "é", "É"]

type Spelling = List<u8> where 1 <= it.size <= 4
type Spellings = List<Spelling> where it.size <= 8

// Each name comes after its likeliest rivals: its words backwards, its other cases, and itself with
// a space.
fn names_from(spellings: [Spelling]) -> List<Text> {
  var names = List<Text>()
  for spelling in spellings {
    name = spelling.map(piece => pieces[piece % pieces.size]).join("")
    backwards = name.words().list().reversed().join(" ")
    for rival in [backwards, name.upper_ascii(), name.lower_ascii(), "{name} ", name] {
      if not rival.is_blank() { names.push_unique(rival) }
    }
  }

  names
}

fn match_names(names: [Text], typed: Str) -> List<Text> {
  beacon = named_beacon(names)
  var picker = Picker.new(beacon)
  picker.search(beacon, typed)
  picker.matches.map(id => beacon.channel(id).name)
}

test "typing any channel's exact name and Enter watches that channel" (spellings: Spellings) {
  names = names_from(spellings)
  beacon = named_beacon(names)
  var picker = Picker.new(beacon)
  for name in names {
    picker.search(beacon, name)
    picker.watch_selected(beacon)
  }

  expect picker.watched == beacon.channel_ids()
}

test "the whole name comes first, then its other cases, and then the other matches in their order" (
  spellings: Spellings,
) {
  names = names_from(spellings)
  for name in names {
    for typed in [name, name.lower_ascii(), "  {name.trim()}  "] {
      var rest = fuzzy.query(typed).best_match_indexes(names, names.size).map(at => names[at])
      var expected = rest.filter(other => other == typed)
      rest.retain(other => not expected.has(other))
      expected += rest.filter(other => other.trim() == typed.trim())
      rest.retain(other => not expected.has(other))
      expected += rest.filter(other => other.trim().upper_ascii() == typed.trim().upper_ascii())
      rest.retain(other => not expected.has(other))
      expect match_names(names, typed) == expected + rest
    }
  }
}
