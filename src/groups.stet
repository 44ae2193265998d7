// Searches one mix's results for consecutive ones whose mean is too low.
//
// A smudged sample has no one place in the order, so a group is weak if some way of reading the
// labels makes its results consecutive. Trying every way would take exponential time. Instead this
// tries each pair of places where a group could begin and end, and builds the weakest group there.
part proofs/stops, proofs/pools, proofs/found_groups, proofs/no_group_missed

import ./mixes { Consecutive, Mpa }
import ./pairing { is_rising }
import ./runs { Place }

// How a sample stands among one mix's consecutive results. If it `can_be_skipped`, groups are tried
// both with and without it. If it `is_counted`, it counts towards the mix having enough results.
pub table Standing  | can_be_skipped: Bool | is_counted: Bool {
  // A result of this mix, which nothing from its truck undercuts.
  firm              | false                | true
  // A result that's above its truck's failed sample with no result. If it couldn't be skipped, a
  // missing cube could keep that failure out of a weak group.
  above_a_failure   | true                 | true
  // A result that may only repeat its truck's lower one.
  spare             | true                 | false
  // A result whose label fits another mix too, or disagrees with the log.
  perhaps_elsewhere | true                 | false
  // A failed or late sample that has no result.
  stand_in          | true                 | false
}

// A sample that may stand in a group, the strength that it stands for, and the loads of this mix
// that it could be from.
pub data Entry { sample: Size, figure: Mpa, places: List<Place>, standing: Standing }

// `mean` is rounded down. The places are those of the group's first and last results.
pub data Group { samples: List<Size>, mean: Mpa, first: Place, last: Place }

// Neighbouring places that have the same entries, which the search needn't tell apart.
data Stop { first: Place, last: Place, entries: List<Size> }

// Entries are sorted from the weakest, so every sorted list of their positions is too.
type Search {
  rule: Consecutive,
  entries: List<Entry>,
  stops: List<Stop>,
  first_stops: List<Size>,
  last_stops: List<Size>,
}

// Returns enough weak groups, in order, to span every run that any weak group spans.
pub fn weak_groups(entries: [Entry], rule: Consecutive) -> List<Group> {
  proved require entries.all_distinct(entry => entry.sample)
  claim every group in result { is_weak(group, entries, rule) }
  claim every group: Group {
    if is_weak(group, entries, rule) { is_spanned(result, group.first.run, group.last.run) }
  }

  claim are_advancing(result)

  search = Search(entries, rule)
  proof every_order_is_alike(search.entries, entries, rule)
  var found = List<Group>()
  for first in 0..search.stops.size {
    invariant every group in found {
      every at in first..search.stops.size { group.first.run <= search.stops[at].first.run }
    }

    reached = found.last()?.last.run
    if search.longest_weak_group(first, reached) is some(group) { found.push(group) }
  }

  prove every group: Group {
    if is_weak(group, entries, rule) { is_spanned(found, group.first.run, group.last.run) }
  } by {
    none_is_missed(search, found, group)
  }

  found
}

fn Search.new(unsorted: [Entry], rule: Consecutive) -> Search {
  claim result.rule == rule and is_permutation(result.entries, unsorted)
  claim if unsorted.all_distinct(entry => entry.sample) { result.is_ready() }

  entries = unsorted.sorted_by(entry => entry.figure)
  stops = stops_of(entries)
  (first_stops, last_stops) = extents(stops, entries.size)
  Search { rule, entries, stops, first_stops, last_stops }
}

// The first and last stop of each of `count` entries.
fn extents(stops: [Stop], count: Size) -> (List<Size>, List<Size>) {
  claim are_extents(result.0, result.1, stops, count)

  var firsts = List.filled(count, Size(stops.size)), lasts = List.filled(count, Size(0))
  for at, stop in stops {
    invariant every done in 0..at {
      every entry in stops[done].entries { entry < count and firsts[entry] <= done <= lasts[entry] }
    }

    invariant every entry in 0..count {
      firsts[entry] == stops.size
        or (firsts[entry] < at
          and lasts[entry] < at
          and stops[firsts[entry]].entries.has(entry)
          and stops[lasts[entry]].entries.has(entry))
    }

    for entry in stop.entries {
      firsts[entry] = min(firsts[entry], at)
      lasts[entry] = at
    }
  }

  (firsts, lasts)
}

fn stops_of(entries: [Entry]) -> List<Stop> {
  claim are_stops_of(result, entries)

  by_place = entries_by_place(entries)
  places = by_place.entry_list().sorted_by(place => place.key)

  prove every entry in 0..entries.size {
    every spot in entries[entry].places {
      any place in places { place.key == spot and place.value.has(entry) }
    }
  }

  var stops = List<Stop>()
  for at, place in places {
    invariant are_apart(stops)
    invariant if at > 0 { stops[stops.size - 1].last == places[at - 1].key }
    invariant every stop in stops { holds_its_entries(stop, entries) }
    invariant every done in 0..at {
      any stop in stops {
        stop.first <= places[done].key <= stop.last and stop.entries == places[done].value
      }
    }

    if stops.size > 0 and stops[stops.size - 1].entries == place.value {
      stops[stops.size - 1].last = place.key
    } else {
      stops.push(Stop { first: place.key, last: place.key, entries: place.value })
    }
  }

  stops
}

// An entry is listed once at a place, even if it gives that place twice.
fn entries_by_place(entries: [Entry]) -> Map<Place, List<Size>> {
  claim every place, here in result { could_all_be_at(here, place, entries) }
  claim every entry in 0..entries.size {
    every place in entries[entry].places { result.get(place) is some(here) and here.has(entry) }
  }

  var by_place = Map<Place, List<Size>>()
  for at, entry in entries {
    invariant every spot, listed in by_place {
      could_all_be_at(listed, spot, entries) and every other in listed { other < at }
    }

    invariant every done in 0..at {
      every spot in entries[done].places { by_place.get(spot) is some(listed) and listed.has(done) }
    }

    for seen, place in entry.places {
      invariant every spot, listed in by_place {
        could_all_be_at(listed, spot, entries) and every other in listed { other <= at }
      }

      invariant every done in 0..at {
        every spot in entries[done].places {
          by_place.get(spot) is some(listed) and listed.has(done)
        }
      }

      invariant every spot in entry.places[..seen] {
        by_place.get(spot) is some(listed) and listed.has(at)
      }

      edit here = by_place.get_or_insert(place, [])
      if here.last() != at { here.push(at) }
    }
  }

  by_place
}

// A group has to include the entries that can only lie between its ends, which are `trapped`, and
// may include any other that could, which is `free`. `seen` has both kinds.
data Pool { trapped: List<Size> = [], free: List<Size> = [], seen: Set<Size> = Set() }

// Of the weak groups that begin at stop `first` and end after run `reached`, the one that ends
// last.
fn Search.longest_weak_group(self, first: Size, reached: Size?) -> Group? {
  proved require @is_ready() and first < @stops.size
  claim if result is some(group) { is_weak(group, @entries, @rule) }
  claim if result is some(group) {
    group.first == @stops[first].first and not reaches(reached, group.last)
  }

  claim every last in first..@stops.size {
    if @has_weak_choice(first, last) {
      reaches(reached, @stops[last].last) or reaches(result?.last.run, @stops[last].last)
    }
  }

  var pool = Pool {}
  var longest: Group? = none
  for last in first..@stops.size {
    invariant @is_pool(pool, first, last, last) and pool.trapped.size + 2 <= @rule.size

    invariant every done in first..last {
      if @has_weak_choice(first, done) {
        reaches(reached, @stops[done].last) or reaches(longest?.last.run, @stops[done].last)
      }
    }

    pool.admit(@stops[last].entries)
    is_news = reached is none or (reached is some(run) and @stops[last].last.run > run)
    if is_news and @weak_group(first, last, pool) is some(group) { longest = group }

    @trap(first, last, edit pool)
    if pool.trapped.size + 2 > @rule.size {
      prove every later in last + 1..@stops.size { not @has_weak_choice(first, later) } by {
        choice_needs_room(self, pool.trapped, first, later)
      }

      break
    }
  }

  longest
}

fn Pool.admit(edit self, entries: [Size]) {
  proved require @is_tidy()
  claim @is_tidy() and @trapped == old @trapped
  claim every entry: Size {
    @seen.has(entry) == ((old @seen).has(entry) or entries.has(entry))
  }

  for entry in entries {
    if @seen.add(entry) {
      @free.insert(@free.partition_point(other => other < entry), entry)
    }
  }
}

// Traps the entries that a group from stop `first` can't leave out once it goes past stop `last`.
fn Search.trap(self, first: Size, last: Size, edit pool: Pool) {
  proved require @is_ready() and first <= last < @stops.size
  proved require @is_pool(pool, first, last + 1, last)
  claim @is_pool(pool, first, last + 1, last + 1)

  for at, entry in @stops[last].entries {
    invariant pool.is_tidy() and identical(pool.seen, old pool.seen)
    invariant every other in 0..@entries.size {
      pool.trapped.has(other)
        == (@is_trapped(other, first, last)
          or (@is_trapped(other, first, last + 1) and @stops[last].entries[..at].has(other)))
    }

    is_inside = @first_stops[entry] > first and @last_stops[entry] == last
    if is_inside and not @entries[entry].standing.can_be_skipped {
      _ = pool.free.remove(pool.free.partition_point(other => other < entry))
      pool.trapped.push(entry)
    }
  }
}

// A weak group with one result at each of these two stops, if there is one.
fn Search.weak_group(self, first: Size, last: Size, pool: Pool) -> Group? {
  proved require @is_ready() and first <= last < @stops.size
  proved require @is_pool(pool, first, last + 1, last) and pool.trapped.size + 2 <= @rule.size
  claim if result is some(group) { is_weak(group, @entries, @rule) }
  claim if result is some(group) {
    group.first == @stops[first].first and group.last == @stops[last].last
  }

  claim if result is none { not @has_weak_choice(first, last) }

  proof choice_needs_entries(self, pool, first, last)
  if pool.trapped.size + pool.free.size < @rule.size { return none }

  // Each end needs its stop's weakest entry, or the next if the other end has taken that.
  heads = @stops[first].entries.first_items(2)
  tails = @stops[last].entries.first_items(2)
  for head_at, head in heads {
    invariant every a in heads[..head_at] {
      every b in tails { a == b or @are_ruled_out(a, b, first, last) }
    }

    for tail_at, tail in tails {
      invariant every b in tails[..tail_at] { head == b or @are_ruled_out(head, b, first, last) }

      if head == tail { continue }
      members = pool.weakest_with(head, tail, @rule.size)
      prove @could_fill(members, first, last) and @are_ends(head, tail, first, last)
      mean = Mpa.units(members.sum(entry => @entries[entry].figure.units) / @rule.size)
      if mean < @rule.min_mean {
        group = Group {
          samples: @samples_in_order(members),
          mean,
          first: @stops[first].first,
          last: @stops[last].last,
        }

        proof filling_is_weak(self, members, head, tail, first, last, group)
        return group
      }

      proof weakest_members_suffice(self, pool, members, head, tail, first, last)
    }
  }

  proof weakest_ends_suffice(self, first, last)
  none
}

// The two ends and the trapped entries, made up to `size` with the weakest free ones.
fn Pool.weakest_with(self, head: Size, tail: Size, size: Int) -> List<Size> {
  proved require @is_tidy() and head != tail and not @trapped.has(head) and not @trapped.has(tail)
  proved require @trapped.size + 2 <= size <= @trapped.size + @free.size
  claim result.size == size and @is_weakest_with(result, head, tail)

  var members: List<Size> = [head, tail]
  members.extend(@trapped)
  for at, entry in @free {
    invariant every other in @free[at..] {
      other == head or other == tail or not members.has(other)
    }

    if members.size == size { break }
    if entry != head and entry != tail { members.push(entry) }
  }

  proof if members.size < size { pigeonhole(@trapped + @free, entry => entry, members) }
  members
}

// In the order of the first place that each could be from.
fn Search.samples_in_order(self, members: [Size]) -> List<Size> {
  proved require every entry in members { entry < @entries.size }
  claim is_permutation(result, members.map(entry => @sample_of(entry)))

  in_order = members.sorted_by(entry => (@first_stops[entry], @entries[entry].sample))
  samples = in_order.map(entry => @entries[entry].sample)
  prove samples == in_order.map(entry => @sample_of(entry))
  samples
}

// Some reading of the labels makes these results consecutive, from the first place to the last, and
// their mean is too low.
pub spec fn is_weak(group: Group, entries: [Entry], rule: Consecutive) -> Bool {
  opaque

  group.first <= group.last
    and group.samples.size == rule.size
    and group.samples.all_distinct(sample => sample)
    and (every sample in group.samples {
      any place: Place {
        group.first <= place <= group.last and could_be_at(entries, sample, place)
      }
    })
    and (any head in group.samples {
      any tail in group.samples {
        head != tail
          and could_be_at(entries, head, group.first)
          and could_be_at(entries, tail, group.last)
      }
    })
    and (every entry in entries {
      if must_be_between(entry, group.first, group.last) { group.samples.has(entry.sample) }
    })
    and group.mean.units == group.samples.sum(sample => figure_of(entries, sample)) / rule.size
    and group.mean < rule.min_mean
}

pub spec fn could_be_at(entries: [Entry], sample: Int, place: Place) -> Bool {
  any entry in entries { entry.sample == sample and entry.places.has(place) }
}

pub spec fn must_be_between(entry: Entry, first: Place, last: Place) -> Bool {
  not entry.standing.can_be_skipped
    and entry.places.size > 0
    and every place in entry.places { first < place < last }
}

pub spec fn figure_of(entries: [Entry], sample: Int) -> Int {
  claim if entries.all_distinct(entry => entry.sample) {
    every entry in entries {
      if entry.sample == sample { result == entry.figure.units }
    }
  }

  if entries.first_where(entry => entry.sample == sample) is some(entry) {
    entry.figure.units
  } else {
    0
  }
}

// One of the groups spans all the runs from `from` to `to`.
pub spec fn is_spanned(found: [Group], from: Int, to: Int) -> Bool {
  any group in found { group.first.run <= from and to <= group.last.run }
}

// Each group begins no earlier than those before it, and ends later.
pub spec fn are_advancing(found: [Group]) -> Bool {
  every later in 0..found.size {
    every earlier in 0..later {
      found[earlier].first.run <= found[later].first.run
        and found[earlier].last.run < found[later].last.run
    }
  }
}
