// Searches one mix's results for consecutive ones whose mean is too low.
//
// A smudged sample has no one place in the order, so a group is weak if some way of reading the
// labels makes its results consecutive. Trying every way would take exponential time. Instead this
// tries each pair of places where a group could begin and end, and builds the weakest group there.
part proofs/stops

import ./mixes { Consecutive, Mpa }
import ./pairing { is_rising }

// A load, by its run's position and its own position in that run.
pub data Place { run: Size, load: Size }

Place is Ordered

// A final result, and the loads of this mix that it could be from. Unless it `is_surely_here`, it
// may be from none of them.
pub data Entry { sample: Size, result: Mpa, places: List<Place>, is_surely_here: Bool }

// `mean` is rounded down. The places are those of the group's first and last results.
pub data Group { samples: List<Size>, mean: Mpa, first: Place, last: Place }

// Neighbouring places that have the same entries, which the search needn't tell apart.
data Stop { first: Place, last: Place, entries: List<Size> }

// Entries are sorted from the weakest, so every sorted list of their positions is too.
type Search {
  rule: Consecutive,
  entries: List<Entry>,
  stops: List<Stop>,
  first_stops: List<Size>,
  last_stops: List<Size>,
}

// Returns enough weak groups, in order, to span every run that any weak group spans.
pub fn weak_groups(entries: [Entry], rule: Consecutive) -> List<Group> {
  search = Search(entries, rule)
  var found = List<Group>()
  for first in 0..search.stops.size {
    reached = found.last()?.last.run
    if search.longest_weak_group(first, reached) is some(group) { found.push(group) }
  }

  found
}

fn Search.new(unsorted: [Entry], rule: Consecutive) -> Search {
  claim result.rule == rule and is_permutation(result.entries, unsorted)
  claim if unsorted.all_distinct(entry => entry.sample) { result.is_ready() }

  entries = unsorted.sorted_by(entry => entry.result)
  stops = stops_of(entries)
  (first_stops, last_stops) = extents(stops, entries.size)
  Search { rule, entries, stops, first_stops, last_stops }
}

fn extents(stops: [Stop], count: Size) -> (List<Size>, List<Size>) {
  claim are_extents(result.0, result.1, stops, count)

  var firsts = List.filled(count, Size(stops.size)), lasts = List.filled(count, Size(0))
  for at, stop in stops {
    invariant firsts.size == count and lasts.size == count
    invariant every done in 0..at {
      every entry in stops[done].entries { entry < count and firsts[entry] <= done <= lasts[entry] }
    }

    invariant every entry in 0..count {
      firsts[entry] == stops.size
        or (firsts[entry] < at
          and lasts[entry] < at
          and stops[firsts[entry]].entries.has(entry)
          and stops[lasts[entry]].entries.has(entry))
    }

    for seen, entry in stop.entries {
      invariant firsts.size == count and lasts.size == count
      invariant every done in 0..at {
        every other in stops[done].entries {
          other < count and firsts[other] <= done <= lasts[other]
        }
      }

      invariant every other in stop.entries[..seen] {
        other < count and firsts[other] <= at <= lasts[other]
      }

      invariant every other in 0..count {
        firsts[other] == stops.size
          or (firsts[other] <= at
            and lasts[other] <= at
            and stops[firsts[other]].entries.has(other)
            and stops[lasts[other]].entries.has(other))
      }

      firsts[entry] = min(firsts[entry], at)
      lasts[entry] = at
    }
  }

  (firsts, lasts)
}

fn stops_of(entries: [Entry]) -> List<Stop> {
  claim are_stops_of(result, entries)

  by_place = entries_by_place(entries)
  places = by_place.entry_list().sorted_by(place => place.key)
  prove places.all_distinct(place => place.key)
  prove every later in 0..places.size {
    every earlier in 0..later { places[earlier].key < places[later].key }
  }

  prove every place in places { could_all_be_at(place.value, place.key, entries) }
  prove every entry in 0..entries.size {
    every spot in entries[entry].places {
      any place in places { place.key == spot and place.value.has(entry) }
    }
  }

  var stops = List<Stop>()
  for at, place in places {
    invariant are_apart(stops)
    invariant (stops.size == 0) == (at == 0)
    invariant if at > 0 { stops[stops.size - 1].last == places[at - 1].key }
    invariant every stop in stops { holds_its_entries(stop, entries) }
    invariant every done in 0..at {
      any stop in stops {
        stop.first <= places[done].key <= stop.last and stop.entries == places[done].value
      }
    }

    if stops.size > 0 and stops[stops.size - 1].entries == place.value {
      stops[stops.size - 1].last = place.key
    } else {
      stops.push(Stop { first: place.key, last: place.key, entries: place.value })
    }
  }

  stops
}

fn entries_by_place(entries: [Entry]) -> Map<Place, List<Size>> {
  claim every place, here in result { could_all_be_at(here, place, entries) }
  claim every entry in 0..entries.size {
    every place in entries[entry].places { result.get(place) is some(here) and here.has(entry) }
  }

  var by_place = Map<Place, List<Size>>()
  for at, entry in entries {
    invariant every spot, listed in by_place {
      could_all_be_at(listed, spot, entries) and every other in listed { other < at }
    }

    invariant every done in 0..at {
      every spot in entries[done].places { by_place.get(spot) is some(listed) and listed.has(done) }
    }

    for seen, place in entry.places {
      invariant every spot, listed in by_place {
        could_all_be_at(listed, spot, entries) and every other in listed { other <= at }
      }

      invariant every done in 0..at {
        every spot in entries[done].places {
          by_place.get(spot) is some(listed) and listed.has(done)
        }
      }

      invariant every spot in entry.places[..seen] {
        by_place.get(spot) is some(listed) and listed.has(at)
      }

      edit here = by_place.get_or_insert(place, [])
      if here.last() != at { here.push(at) }
    }
  }

  by_place
}

// A group has to include the entries that can only lie between its ends, which are `trapped`, and
// may include any other that could. `seen` has both kinds.
data Pool { trapped: List<Size> = [], optional: List<Size> = [], seen: Set<Size> = Set() }

// Of the weak groups that begin at stop `first` and end after run `reached`, the one that ends
// last.
fn Search.longest_weak_group(self, first: Size, reached: Size?) -> Group? {
  var pool = Pool {}
  var longest: Group? = none
  for last in first..@stops.size {
    pool.admit(@stops[last].entries)
    is_news = reached is none or (reached is some(run) and @stops[last].last.run > run)
    if is_news and @weak_group(first, last, pool) is some(group) { longest = group }

    @trap(first, last, edit pool)
    if pool.trapped.size + 2 > @rule.size { break }
  }

  longest
}

fn Pool.admit(edit self, entries: [Size]) {
  for entry in entries {
    if @seen.add(entry) {
      @optional.insert(@optional.partition_point(other => other < entry), entry)
    }
  }
}

// Traps the entries that a group from stop `first` can't leave out once it goes past stop `last`.
fn Search.trap(self, first: Size, last: Size, edit pool: Pool) {
  for entry in @stops[last].entries {
    is_inside = @first_stops[entry] > first and @last_stops[entry] == last
    if is_inside and @entries[entry].is_surely_here {
      _ = pool.optional.remove(pool.optional.partition_point(other => other < entry))
      pool.trapped.push(entry)
    }
  }
}

// A weak group with one result at each of these two stops, if there is one.
fn Search.weak_group(self, first: Size, last: Size, pool: Pool) -> Group? {
  if pool.trapped.size + pool.optional.size < @rule.size { return none }

  // Each end needs its stop's weakest entry, or the next if the other end has taken that.
  for head in @stops[first].entries.first_items(2) {
    for tail in @stops[last].entries.first_items(2) {
      if head == tail { continue }
      members = pool.weakest_with(head, tail, @rule.size)
      mean = Mpa.units(members.sum(entry => @entries[entry].result.units) / @rule.size)
      if mean < @rule.min_mean {
        return Group {
          samples: @samples_in_order(members),
          mean,
          first: @stops[first].first,
          last: @stops[last].last,
        }
      }
    }
  }

  none
}

fn Pool.weakest_with(self, head: Size, tail: Size, size: Int) -> List<Size> {
  var members: List<Size> = [head, tail]
  members.extend(@trapped)
  for entry in @optional {
    if members.size == size { break }
    if entry != head and entry != tail { members.push(entry) }
  }

  members
}

fn Search.samples_in_order(self, take members: List<Size>) -> List<Size> {
  members.sort_by(entry => (@first_stops[entry], @entries[entry].sample))
  members.map(entry => @entries[entry].sample)
}
