// What the search may assume of its stops.
part of groups

// The stops are in order and apart, and each has just the entries that could be there.
spec fn are_stops_of(stops: [Stop], entries: [Entry]) -> Bool {
  are_apart(stops)
    and (every stop in stops { holds_its_entries(stop, entries) })
    and every entry in 0..entries.size {
      every place in entries[entry].places { is_at_a_stop(stops, entry, place) }
    }
}

spec fn are_apart(stops: [Stop]) -> Bool {
  every later in 0..stops.size {
    stops[later].first <= stops[later].last
      and every earlier in 0..later { stops[earlier].last < stops[later].first }
  }
}

spec fn holds_its_entries(stop: Stop, entries: [Entry]) -> Bool {
  could_all_be_at(stop.entries, stop.first, entries)
    and could_all_be_at(stop.entries, stop.last, entries)
}

spec fn could_all_be_at(some_entries: [Size], place: Place, entries: [Entry]) -> Bool {
  is_rising(some_entries)
    and every entry in some_entries { entry < entries.size and entries[entry].places.has(place) }
}

spec fn is_at_a_stop(stops: [Stop], entry: Int, place: Place) -> Bool {
  any stop in stops { stop.first <= place <= stop.last and stop.entries.has(entry) }
}

// `firsts` and `lasts` have the first and last stop of each entry. They cross for one with none.
spec fn are_extents(firsts: [Size], lasts: [Size], stops: [Stop], count: Int) -> Bool {
  firsts.size == count
    and lasts.size == count
    and (every at in 0..stops.size {
      every entry in stops[at].entries { entry < count and firsts[entry] <= at <= lasts[entry] }
    })
    and every entry in 0..count {
      firsts[entry] >= stops.size
        or (lasts[entry] < stops.size
          and stops[firsts[entry]].entries.has(entry)
          and stops[lasts[entry]].entries.has(entry))
    }
}

spec fn is_weakest_first(entries: [Entry]) -> Bool {
  every later in 0..entries.size {
    every earlier in 0..later { entries[earlier].figure <= entries[later].figure }
  }
}

spec fn Search.is_ready(self) -> Bool {
  is_weakest_first(@entries)
    and @entries.all_distinct(entry => entry.sample)
    and are_stops_of(@stops, @entries)
    and are_extents(@first_stops, @last_stops, @stops, @entries.size)
}
