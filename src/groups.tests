const three_average_35 = Consecutive { size: 3, min_mean: 35 }

fn only_load(run: Size) -> Place { Place { run, load: 0 } }

// Each result is given with the runs that it could be from, each of which has one load.
fn entries_of(results: [(Mpa, List<Size>)]) -> List<Entry> {
  List.filled_by(results.size, sample => Entry {
    sample,
    figure: results[sample].0,
    places: results[sample].1.map(only_load),
    standing: :firm,
  })
}

fn spans(entries: [Entry]) -> List<(Size, Size)> {
  weak_groups(entries, three_average_35).map(group => (group.first.run, group.last.run))
}

test "groups overlap, and the minimum itself passes" {
  expect spans(entries_of([(35, [0]), (34, [1]), (36, [2]), (35, [3])])) == []
  entries = entries_of([(50, [0]), (34, [1]), (36, [2]), (34.99, [4]), (34, [5]), (50, [6])])
  expect weak_groups(entries, three_average_35) == [
    Group { samples: [1, 2, 3], mean: 34.99, first: only_load(1), last: only_load(4) },
    Group { samples: [2, 3, 4], mean: 34.99, first: only_load(2), last: only_load(5) },
  ]
}

test "a smudged result is never in a group twice" {
  expect spans(entries_of([(31, [0, 1, 2]), (40, [1])])) == []
  expect spans(entries_of([(31, [0, 2]), (40, [1]), (40, [3])])) == []
}

test "a strong result only breaks up a weak group if it must lie inside it" {
  weak: List<(Mpa, List<Size>)> = [(31, [0]), (31, [2]), (31, [4])]
  expect spans(entries_of(weak + [(60, [1, 3])])) == []
  expect spans(entries_of(weak + [(60, [3, 5])])) == [(0, 4)]

  var entries = entries_of(weak + [(60, [1])])
  entries[3].standing = each(Standing.above_a_failure, :spare, :perhaps_elsewhere, :stand_in)
  expect spans(entries) == [(0, 4)]
}

test "smudged results that are only weak together are found" {
  expect spans(entries_of([(40, [0]), (31, [1, 5]), (31, [2, 6]), (60, [3])])) == [(0, 2)]
}

type Spot = Int where 0 <= it <= 6
type Tens = Int where 2 <= it <= 5
type GroupSize = Int where 2 <= it <= 4
data Drawn { tens: Tens, spot: Spot, second: Spot?, third: Spot?, can_be_skipped: Bool }

// Tries every way to carry on the order in `so_far`, and marks the runs that a weak group spans.
fn mark_every_order(
  entries: [Entry],
  rule: Consecutive,
  edit so_far: List<(Size, Place)>,
  edit doubted: Set<Int>,
) {
  left = entries.filter(entry => not so_far.any(((sample, _)) => sample == entry.sample))
  if not left.any(entry => entry.standing is :firm) {
    for end in rule.size..=so_far.size {
      group = so_far[end - rule.size..end]
      if group.sum(((sample, _)) => entries[sample].figure) < rule.min_mean * rule.size {
        for run in group[0].1.run..=group[rule.size - 1].1.run { doubted.add(run) }
      }
    }
  }

  for entry in left {
    for place in entry.places {
      if so_far.last() is some((_, previous)) and place < previous { continue }
      so_far.push((entry.sample, place))
      mark_every_order(entries, rule, edit so_far, edit doubted)
      _ = so_far.pop()
    }
  }
}

test "the weak groups span the same runs as trying every reading of the labels" (
  drawn: [Drawn; 6],
  size: GroupSize,
) {
  rule = Consecutive { size, min_mean: 35 }
  entries = List.filled_by(drawn.size, sample => {
    item = drawn[sample]
    spots = Set.of([item.spot, item.second else item.spot, item.third else item.spot]).keys()
    Entry {
      sample,
      figure: Mpa.units(item.tens * 1000),
      places: spots.sorted().map(spot => Place { run: spot * 2 / 3, load: spot }),
      standing: if item.can_be_skipped { :spare } else { :firm },
    }
  })

  var expected = Set<Int>(), found = Set<Int>(), order = List<(Size, Place)>()
  mark_every_order(entries, rule, edit order, edit expected)
  for group in weak_groups(entries, rule) {
    expect Set.of(group.samples).size == size and group.mean < 35
    for run in group.first.run..=group.last.run { found.add(run) }
  }

  expect found == expected
}
