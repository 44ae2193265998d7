// The search misses no weak group, though it tries only a few choices between each two stops.
//
// Any weak group is a weak choice between two stops. It stays weak if its ends are exchanged for
// the weakest entries of those stops, and again if its other members are exchanged for the weakest
// in the pool. What's left is a choice that the search tries.
part of groups

spec data Choice { members: List<Size>, head: Size, tail: Size }

spec fn Search.is_weak_choice(self, choice: Choice, first: Int, last: Int) -> Bool {
  @are_ends(choice.head, choice.tail, first, last)
    and @could_fill(choice.members, first, last)
    and choice.members.has(choice.head)
    and choice.members.has(choice.tail)
    and @total(choice.members) / @rule.size < @rule.min_mean.units
}

spec fn Search.has_weak_choice(self, first: Int, last: Int) -> Bool {
  opaque
  any choice: Choice { @is_weak_choice(choice, first, last) }
}

spec fn Search.are_ruled_out(self, head: Size, tail: Size, first: Int, last: Int) -> Bool {
  opaque
  every choice: Choice {
    choice.head != head or choice.tail != tail or not @is_weak_choice(choice, first, last)
  }
}

spec fn reaches(run: Size?, place: Place) -> Bool { run is some(end) and place.run <= end }

proof fn none_is_missed(search: Search, found: [Group], group: Group) {
  require search.is_ready(), is_weak(group, search.entries, search.rule)
  require every first in 0..search.stops.size { search.is_searched_from(first, found) }
  claim is_spanned(found, group.first.run, group.last.run)

  entries = search.entries
  prove every head in group.samples {
    every tail in group.samples {
      if head != tail
          and could_be_at(entries, head, group.first)
          and could_be_at(entries, tail, group.last) {
        is_spanned(found, group.first.run, group.last.run)
      }
    }
  } by {
    first = stop_of(search, head, group.first)
    last = stop_of(search, tail, group.last)
    group_is_a_choice(search, group, head, tail, first, last)
  }
}

spec fn Search.is_searched_from(self, first: Int, found: [Group]) -> Bool {
  require 0 <= first < @stops.size

  every last in first..@stops.size {
    if @has_weak_choice(first, last) {
      is_spanned(found, @stops[first].first.run, @stops[last].last.run)
    }
  }
}

spec fn entry_of(search: Search, sample: Int) -> Size {
  search.entries.find_where(entry => entry.sample == sample) else 0
}

spec fn stop_of(search: Search, sample: Int, place: Place) -> Int {
  require search.is_ready(), could_be_at(search.entries, sample, place)
  claim entry_of(search, sample) < search.entries.size
  claim search.entries[entry_of(search, sample)].sample == sample
  claim 0 <= result < search.stops.size
  claim search.stops[result].first <= place <= search.stops[result].last
  claim search.stops[result].entries.has(entry_of(search, sample))

  entry = entry_of(search, sample)
  prove search.entries[entry].places.has(place)
  prove is_at_a_stop(search.stops, entry, place)
  search.stops.find_where(stop => stop.first <= place <= stop.last and stop.entries.has(entry))
    else 0
}

proof fn group_is_a_choice(
  search: Search,
  group: Group,
  head: Size,
  tail: Size,
  first: Int,
  last: Int,
) {
  require search.is_ready(), is_weak(group, search.entries, search.rule)
  require group.samples.has(head), group.samples.has(tail), head != tail
  require could_be_at(search.entries, head, group.first),
    could_be_at(search.entries, tail, group.last)
  require first == stop_of(search, head, group.first), last == stop_of(search, tail, group.last)
  claim first <= last and search.has_weak_choice(first, last)

  entries = search.entries
  members = group.samples.map(sample => entry_of(search, sample))
  choice = Choice { members, head: entry_of(search, head), tail: entry_of(search, tail) }
  prove every sample in group.samples {
    every place: Place {
      if group.first <= place <= group.last and could_be_at(entries, sample, place) {
        search.could_be_in(entry_of(search, sample), first, last + 1)
      }
    }
  } by {
    prove first <= stop_of(search, sample, place) <= last
  }

  prove members.all_distinct(entry => entry)

  // Each member could be between the two stops.
  prove every entry in members {
    entry < entries.size and search.could_be_in(entry, first, last + 1)
  }

  prove every entry in 0..entries.size {
    if search.is_trapped(entry, first, last) { members.has(entry) }
  } by {
    trapped_is_between(search, entry, first, last)
    prove must_be_between(entries[entry], group.first, group.last)
    prove entry_of(search, entries[entry].sample) == entry
  }

  prove every sample in group.samples {
    figure_of(entries, sample) == search.units_of(entry_of(search, sample))
  }

  prove search.is_weak_choice(choice, first, last)
}

proof fn trapped_is_between(search: Search, entry: Size, first: Int, last: Int) {
  require search.is_ready(), 0 <= first <= last < search.stops.size
  require search.is_trapped(entry, first, last)
  claim must_be_between(search.entries[entry], search.stops[first].last, search.stops[last].first)
}

// A choice has all the trapped entries and two ends besides.
proof fn choice_needs_room(search: Search, trapped: [Size], first: Int, last: Int) {
  require search.is_ready(), trapped.all_distinct(entry => entry)
  require every entry in trapped { search.is_trapped(entry, first, last) }
  claim if search.has_weak_choice(first, last) { trapped.size + 2 <= search.rule.size }

  prove every choice: Choice {
    if search.is_weak_choice(choice, first, last) { trapped.size + 2 <= search.rule.size }
  } by {
    pigeonhole(trapped + [choice.head, choice.tail], entry => entry, choice.members)
  }
}

// A choice has nothing from outside the pool.
proof fn choice_needs_entries(search: Search, pool: Pool, first: Int, last: Int) {
  require search.is_pool(pool, first, last + 1, last)
  claim if search.has_weak_choice(first, last) {
    search.rule.size <= pool.trapped.size + pool.free.size
  }

  prove every choice: Choice {
    if search.is_weak_choice(choice, first, last) {
      search.rule.size <= pool.trapped.size + pool.free.size
    }
  } by {
    pigeonhole(choice.members, entry => entry, pool.trapped + pool.free)
  }
}

proof fn weakest_ends_suffice(search: Search, first: Int, last: Int) {
  require search.is_ready(), 0 <= first <= last < search.stops.size
  require every head in search.stops[first].entries.first_items(2) {
    every tail in search.stops[last].entries.first_items(2) {
      head == tail or search.are_ruled_out(head, tail, first, last)
    }
  }

  claim not search.has_weak_choice(first, last)

  prove every choice: Choice { not search.is_weak_choice(choice, first, last) } by {
    head = weakest_end(search.stops[first].entries, choice.head, choice.tail)
    tail = weakest_end(search.stops[last].entries, choice.tail, head)
    with_head = exchanged(search, choice.members, choice.head, head, first, last)
    members = exchanged(search, with_head, choice.tail, tail, first, last)
    mean_grows(search.total(members), search.total(choice.members), search.rule.size)
    prove search.is_weak_choice(Choice { members, head, tail }, first, last)
  }
}

// One of a stop's two weakest entries, to stand in for `end` while the other end is `taken`.
spec fn weakest_end(at_stop: [Size], end: Size, taken: Size) -> Size {
  require is_rising(at_stop), at_stop.has(end), end != taken
  claim at_stop.first_items(2).has(result)
    and at_stop.has(result)
    and result <= end
    and result != taken

  if at_stop[0] != taken { at_stop[0] } else { at_stop[1] }
}

// The members with `into` among them, in place of the stronger `out` if it wasn't there.
spec fn exchanged(
  search: Search,
  members: [Size],
  out: Size,
  into: Size,
  first: Int,
  last: Int,
) -> [Size] {
  opaque

  require search.is_ready(), search.could_fill(members, first, last), members.has(out), into <= out
  require not search.is_trapped(out, first, last), search.could_be_in(into, first, last + 1)
  claim search.could_fill(result, first, last) and search.total(result) <= search.total(members)
  claim result.has(into) and every entry in members { entry == out or result.has(entry) }

  if members.has(into) { members } else { members.with_item_at(members.find(out) else 0, into) }
}

proof fn weakest_members_suffice(
  search: Search,
  pool: Pool,
  members: [Size],
  head: Size,
  tail: Size,
  first: Int,
  last: Int,
) {
  require search.is_ready(), search.is_pool(pool, first, last + 1, last)
  require search.could_fill(members, first, last), pool.is_weakest_with(members, head, tail)
  require search.total(members) / search.rule.size >= search.rule.min_mean.units
  claim search.are_ruled_out(head, tail, first, last)

  prove every choice: Choice {
    if choice.head == head and choice.tail == tail {
      not search.is_weak_choice(choice, first, last)
    }
  } by {
    prove every other in choice.members { members.has(other) or pool.free.has(other) }
    weaker_in_total(search, members, choice.members)
  }
}

// Wherever `low` and `high` differ, `low` has the weaker entries.
proof fn weaker_in_total(search: Search, low: [Size], high: [Size]) {
  require is_weakest_first(search.entries), low.size == high.size
  require low.all_distinct(entry => entry), high.all_distinct(entry => entry)
  require every entry in high { entry < search.entries.size }
  require every a in low {
    every b in high { high.has(a) or low.has(b) or a < b }
  }

  decreases low.size
  claim search.total(low) <= search.total(high)

  last = low.last() else return
  rest = low[..low.size - 1]
  if not high.has(last) and high.all(entry => low.has(entry)) {
    pigeonhole(high, entry => entry, rest)
  }

  partner = high.find(last) else high.find_where(entry => not low.has(entry)) else 0
  weaker_in_total(search, rest, high.without(partner))
}

proof fn mean_grows(low: Int, high: Int, count: Int) {
  require low <= high, count > 0
  claim low / count <= high / count
}
