// Every group that the search finds is a weak one.
part of groups

spec fn Search.sample_of(self, entry: Int) -> Size {
  if @entries.get(entry) is some(item) { item.sample } else { 0 }
}

proof fn filling_is_weak(
  search: Search,
  members: [Size],
  head: Size,
  tail: Size,
  first: Int,
  last: Int,
  group: Group,
) {
  require search.is_ready(), search.could_fill(members, first, last)
  require search.are_ends(head, tail, first, last), members.has(head), members.has(tail)
  require is_permutation(group.samples, members.map(entry => search.sample_of(entry)))
  require group.first == search.stops[first].first, group.last == search.stops[last].last
  require group.mean.units == search.total(members) / search.rule.size,
    group.mean < search.rule.min_mean
  claim is_weak(group, search.entries, search.rule)

  entries = search.entries
  samples = members.map(entry => search.sample_of(entry))
  prove samples.all_distinct(sample => sample)
  prove every entry in members { group.samples.has(entries[entry].sample) }
  prove every entry in members {
    any place: Place {
      group.first <= place <= group.last and could_be_at(entries, entries[entry].sample, place)
    }
  } by {
    has_a_place_between(search, entry, first, last)
  }

  prove entries[head].sample != entries[tail].sample
  prove could_be_at(entries, entries[head].sample, group.first)
    and could_be_at(entries, entries[tail].sample, group.last)
  prove every entry in 0..entries.size {
    if must_be_between(entries[entry], group.first, group.last) { members.has(entry) }
  } by {
    between_is_trapped(search, entry, first, last)
  }

  prove samples.sum(sample => figure_of(entries, sample)) == search.total(members)
}

proof fn has_a_place_between(search: Search, entry: Size, first: Int, last: Int) {
  require search.is_ready(), 0 <= first <= last < search.stops.size, entry < search.entries.size
  require search.could_be_in(entry, first, last + 1)
  claim any place: Place {
    search.stops[first].first <= place <= search.stops[last].last
      and could_be_at(search.entries, search.entries[entry].sample, place)
  }
}

proof fn between_is_trapped(search: Search, entry: Size, first: Int, last: Int) {
  require search.is_ready(), 0 <= first <= last < search.stops.size, entry < search.entries.size
  require must_be_between(search.entries[entry], search.stops[first].first, search.stops[last].last)
  claim search.is_trapped(entry, first, last)
}

// Sorting the entries changes no group.
proof fn every_order_is_alike(a: [Entry], b: [Entry], rule: Consecutive) {
  require is_permutation(a, b), b.all_distinct(entry => entry.sample)
  claim every group: Group { is_weak(group, a, rule) == is_weak(group, b, rule) } by {
    // Whichever order it's weak in, it's weak in the other.
    if is_weak(group, a, rule) {
      weak_in_any_order(a, b, rule, group)
    } else {
      weak_in_any_order(b, a, rule, group)
    }
  }
}

proof fn weak_in_any_order(a: [Entry], b: [Entry], rule: Consecutive, group: Group) {
  require is_permutation(a, b), b.all_distinct(entry => entry.sample), is_weak(group, a, rule)
  claim is_weak(group, b, rule)

  permutation_has_same_items(a, b)

  prove every sample in group.samples { figure_of(a, sample) == figure_of(b, sample) }
}
