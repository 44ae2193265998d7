import ./fixtures { loads_of }

// Each load is a run by itself. "Slab" has both, however it's typed.
const log = "1,2027-03-01,A,8,Slab;Column\n2,2027-03-02,A,8,Wall; SLAB"

fn parts_with(first: Status, second: Status, closed: [Portion] = []) -> Map<Text, Part> {
  found = [first, second].map(status => Finding {
    status,
    samples: [],
    counted: 1,
    is_sampled: true,
    verdict: :clear,
  })

  gather(runs.split(loads_of(log)), found, Set.of(closed))
}

test "a part has the status of its worst load, whichever came first" {
  (worse, better) = each(
    (Status.in_doubt, Status.undersampled),
    (Status.undersampled, Status.awaiting),
    (Status.awaiting, Status.supported),
  )
  expect parts_with(worse, better).map((_, part) => part.status) == [worse, worse, better]
  expect parts_with(better, worse).map((_, part) => part.status) == [worse, better, worse]
}

test "a part lists all of its loads" {
  expect parts_with(:supported, :supported).get("slab")?.placements == [
    Placement { run: 0, load: 0, status: :supported },
    Placement { run: 1, load: 0, status: :supported },
  ]
}

test "a load is closed in one part only, which is better than awaiting and worse than supported" {
  closed = [Portion { part: "slab", run: 0, load: 0 }]
  expect parts_with(:in_doubt, :supported, closed).map((_, part) => part.status)
    == [:closed, :in_doubt, :supported]
  expect parts_with(:in_doubt, :awaiting, closed).get("slab")?.status == :awaiting
}
