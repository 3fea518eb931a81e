// The operator's search for a channel, and the watch list that it adds to.
import extra/fuzzy
import ./beacon { Beacon, ChannelId }
import ./names { Names }

pub type Picker {
  // It's frozen because the picker is copied at each key.
  pub readonly names: Frozen<Names>,
  pub readonly query: Text = "",
  // The channels that match the query, best first.
  pub readonly matches: List<ChannelId>,
  pub readonly watched: List<ChannelId> = [],
  // The highlighted rows of those two lists.
  pub selected_match: Size = 0,
  pub selected_watched: Size = 0,
}

pub fn Picker.new(beacon: Beacon) -> Picker {
  ids = beacon.channel_ids()
  Picker { names: Frozen.of(Names.new(ids.map(id => beacon.channel(id).name))), matches: ids }
}

pub fn Picker.search(edit self, beacon: Beacon, query: Str) {
  ids = beacon.channel_ids()
  all_names: List<Text> = ids.map(id => beacon.channel(id).name)
  @query = query
  var found = fuzzy.query(query).best_match_indexes(all_names, all_names.size)

  // A fuzzy score ignores the order of words, and often case, so it can't tell the whole name.
  found.sort_by_int(index => Int(likeness(all_names[index], query)))
  @matches = found.map(index => ids[index])
  @selected_match = 0
}

// The best comes first.
type Likeness = exact | but_for_outer_spaces | but_for_case | partial

fn likeness(name: Str, query: Str) -> Likeness {
  (bare_name, bare_query) = (name.trim_chars(" "), query.trim_chars(" "))
  if name == query {
    :exact
  } else if bare_name == bare_query {
    :but_for_outer_spaces
  } else if bare_name.equals_no_case_ascii(bare_query) {
    :but_for_case
  } else {
    :partial
  }
}

// Adds the highlighted match to the watch list, unless it's there already, and clears the query for
// the next name. With nothing typed, the highlight moves on to the next channel instead.
pub fn Picker.watch_selected(edit self, beacon: Beacon) {
  id = @matches.get(@selected_match) else return
  @watched.push_unique(id)
  @selected_watched = @watched.find(id) else panic("the channel was just added")
  if @query.is_empty() {
    @selected_match = min(@selected_match + 1, @matches.size - 1)
  } else {
    @search(beacon, "")
  }
}

pub fn Picker.unwatch_selected(edit self) {
  if @selected_watched < @watched.size { _ = @watched.remove(@selected_watched) }
}
