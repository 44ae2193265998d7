// The search picks a group's members from a pool of the entries between two stops.
part of groups

// The entry could be at one of the stops `first..end`.
spec fn Search.could_be_in(self, entry: Int, first: Int, end: Int) -> Bool {
  any at in first..end { @stops.get(at) is some(stop) and stop.entries.has(entry) }
}

// The entry has to be after stop `first` and before stop `last`.
spec fn Search.is_trapped(self, entry: Int, first: Int, last: Int) -> Bool {
  @entries.get(entry) is some(item)
    and not item.standing.can_be_skipped
    and @first_stops.get(entry) is some(from)
    and @last_stops.get(entry) is some(to)
    and first < from <= to < last
    and from < @stops.size
}

spec fn Pool.is_tidy(self) -> Bool {
  is_rising(@free)
    and @trapped.all_distinct(entry => entry)
    and (every entry in @trapped { @seen.has(entry) and not @free.has(entry) })
    and (every entry in @free { @seen.has(entry) })
    and every entry in @seen { @trapped.has(entry) or @free.has(entry) }
}

// The pool has seen the stops `first..end`, and has trapped what lies between `first` and `last`.
spec fn Search.is_pool(self, pool: Pool, first: Int, end: Int, last: Int) -> Bool {
  pool.is_tidy()
    and (every entry in pool.seen { entry < @entries.size })
    and every entry in 0..@entries.size {
      pool.seen.has(entry) == @could_be_in(entry, first, end)
        and pool.trapped.has(entry) == @is_trapped(entry, first, last)
    }
}

// These entries could be all that a group has from stop `first` to stop `last`.
spec fn Search.could_fill(self, members: [Size], first: Int, last: Int) -> Bool {
  members.size == @rule.size
    and members.all_distinct(entry => entry)
    and (every entry in members {
      entry < @entries.size and @could_be_in(entry, first, last + 1)
    })
    and every entry in 0..@entries.size {
      if @is_trapped(entry, first, last) { members.has(entry) }
    }
}

spec fn Search.are_ends(self, head: Size, tail: Size, first: Int, last: Int) -> Bool {
  0 <= first <= last < @stops.size
    and head != tail
    and @stops[first].entries.has(head)
    and @stops[last].entries.has(tail)
}

spec fn Search.total(self, members: [Size]) -> Int { members.sum(entry => @units_of(entry)) }

spec fn Search.units_of(self, entry: Int) -> Int {
  if @entries.get(entry) is some(item) { item.figure.units } else { 0 }
}

// The members are the ends, the trapped entries, and the weakest of the others in the pool.
spec fn Pool.is_weakest_with(self, members: [Size], head: Size, tail: Size) -> Bool {
  members.all_distinct(entry => entry)
    and members.has(head)
    and members.has(tail)
    and (every entry in @trapped { members.has(entry) })
    and every entry in members {
      entry == head
        or entry == tail
        or @trapped.has(entry)
        or (@free.has(entry) and every other in @free { other > entry or members.has(other) })
    }
}
