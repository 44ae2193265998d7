# Notes

## Open questions
SPEC.md is a brief, so these are decided the cautious way until the owner says otherwise.

- **Where does a run start?** Each pour (one mix on one date) is cut into runs from its first load, by the project's limits, whatever was sampled. The other reading, that a run starts at each sample, would let a smudged ticket move the runs.
- **Which limit judges a sample whose mix is unreadable?** It fails if it fails for any mix that it could be, and then every candidate load is in doubt, even one of a weaker mix that the result would have satisfied.
- **Does one pass settle a run?** Not while another sample that could be from that run has no final result yet.
- **What if a mix has too few results for its consecutive rule?** Until it has enough, only a result that reaches the required mean by itself supports a run.

## Rules that must always hold
1. A part is never called supported unless every load in it is covered by a sample that passed.
2. A sample speaks only for its own mix and its own run of loads, and no run is longer than the project allows.
3. No load, cube or sample is counted twice.
4. An early test never stands in for the final one.
5. If a sample fails, every load that it could have come from is in doubt, and so is every part that those loads went into.
6. A smudged label never hides a weak group of consecutive results.
7. Nothing in the files is silently dropped: it's in the report, or the file is refused.
