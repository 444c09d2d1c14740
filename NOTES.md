# Notes

## Open questions

- **May the animals of a flagged pool ever be cleared?** Never on those samples. Their rancher may
  send a new one, which is tested alone, and its result stands.
- **What if a positive pool has no positive part, but some parts stay unclear?** The spec only names
  parts that are all negative. Nothing explains this positive either, so it's flagged too.
- **Does a flag spread to the larger pool that a flagged pool came from?** No. That pool had a
  positive part, so its negative parts are cleared.
- **When does a sample reach the lab?** The spec has no step for that, so a sample can be pooled as
  soon as it's registered. Technicians choose their jobs, and can leave one until its tubes arrive.
- **Can a result that was typed wrongly be corrected?** Not today, since a rancher may have acted
  on it.

## Rules that must always hold

1. My animal is named a carrier only after its own sample tests positive.
2. Pooling always leaves enough of my sample for one individual test.
3. A positive pool whose parts all test negative is flagged, and its animals aren't cleared, not
   even for a while.
4. No pool has more samples than the lab's dilution limit.
5. No other rancher sees my animals or their results.
6. A job is with one technician at a time, and only that technician can report its result.
7. Every sample reaches a result, and a result that I've been given doesn't change or get lost.
