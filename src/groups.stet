// Searches one mix's results for consecutive ones whose mean is too low.
//
// A smudged sample has no one place in the order, so a group is weak if some way of reading the
// labels makes its results consecutive. Trying every way would take exponential time. Instead this
// tries each pair of places where a group could begin and end, and builds the weakest group there.
import ./mixes { Consecutive, Mpa }

// A load, by its run's position and its own position in that run.
pub data Place { run: Size, load: Size }

Place is Ordered

// A final result, and the loads of this mix that it could be from. Unless it `is_surely_here`, it
// may be from none of them.
pub data Entry { sample: Size, result: Mpa, places: List<Place>, is_surely_here: Bool }

// `mean` is rounded down. The runs are those of the group's first and last results.
pub data Group { samples: List<Size>, mean: Mpa, first_run: Size, last_run: Size }

// Neighbouring places that have the same entries, which the search needn't tell apart.
data Stop { first_run: Size, last_run: Size, entries: List<Size> }

// Entries are sorted from the weakest, so every sorted list of their positions is too.
type Search {
  rule: Consecutive,
  entries: List<Entry>,
  stops: List<Stop>,
  first_stops: List<Size>,
  last_stops: List<Size>,
}

// Returns enough weak groups, in order, to span every run that any weak group spans.
pub fn weak_groups(entries: [Entry], rule: Consecutive) -> List<Group> {
  search = Search(entries, rule)
  var found = List<Group>()
  for first in 0..search.stops.size {
    reached = found.last()?.last_run
    if search.longest_weak_group(first, reached) is some(group) { found.push(group) }
  }

  found
}

fn Search.new(unsorted: [Entry], rule: Consecutive) -> Search {
  entries = unsorted.sorted_by(entry => entry.result)
  stops = stops_of(entries)
  var first_stops = List.filled(entries.size, Size(stops.size))
  var last_stops = List.filled(entries.size, Size(0))
  for at, stop in stops {
    for entry in stop.entries {
      first_stops[entry] = min(first_stops[entry], at)
      last_stops[entry] = at
    }
  }

  Search { rule, entries, stops, first_stops, last_stops }
}

fn stops_of(entries: [Entry]) -> List<Stop> {
  var by_place = Map<Place, List<Size>>()
  for at, entry in entries {
    for place in entry.places { by_place.get_or_insert(place, []).push(at) }
  }

  places = by_place.entry_list().sorted_by(place => place.key)
  places.chunks_by(place => place.value[..]).map(alike => Stop {
    first_run: alike[0].key.run,
    last_run: alike[alike.size - 1].key.run,
    entries: alike[0].value,
  })
}

// Of the weak groups that begin at stop `first` and end after run `reached`, the one that ends
// last.
fn Search.longest_weak_group(self, first: Size, reached: Size?) -> Group? {
  // A group has to include the entries that can only lie between its ends, and may include any
  // other that could.
  var trapped = List<Size>(), optional = List<Size>(), seen = Set<Size>()
  var longest: Group? = none
  for last in first..@stops.size {
    stop = @stops[last]
    for entry in stop.entries {
      if seen.add(entry) {
        optional.insert(optional.partition_point(other => other < entry), entry)
      }
    }

    is_news = reached is none or (reached is some(run) and stop.last_run > run)
    if is_news and @weak_group(first, last, trapped, optional) is some(group) { longest = group }

    for entry in stop.entries {
      is_inside = @first_stops[entry] > first and @last_stops[entry] == last
      if is_inside and @entries[entry].is_surely_here {
        _ = optional.remove(optional.partition_point(other => other < entry))
        trapped.push(entry)
      }
    }

    if trapped.size + 2 > @rule.size { break }
  }

  longest
}

// A weak group with one result at each of these two stops, if there is one.
fn Search.weak_group(self, first: Size, last: Size, trapped: [Size], optional: [Size]) -> Group? {
  if trapped.size + optional.size < @rule.size { return none }

  // Each end needs its stop's weakest entry, or the next if the other end has taken that.
  for head in @stops[first].entries.first_items(2) {
    for tail in @stops[last].entries.first_items(2) {
      if head == tail { continue }
      var members: List<Size> = [head, tail]
      members.extend(trapped)
      for entry in optional {
        if members.size == @rule.size { break }
        if entry != head and entry != tail { members.push(entry) }
      }

      mean = Mpa.units(members.sum(entry => @entries[entry].result.units) / @rule.size)
      if mean < @rule.min_mean {
        members.sort_by(entry => (@first_stops[entry], @entries[entry].sample))
        return Group {
          samples: members.map(entry => @entries[entry].sample),
          mean,
          first_run: @stops[first].first_run,
          last_run: @stops[last].last_run,
        }
      }
    }
  }

  none
}
