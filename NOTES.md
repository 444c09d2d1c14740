# Notes

## Rules that must always hold

1. My animal is named a carrier only after its own sample tests positive.
2. Pooling always leaves enough of my sample for one individual test, even if the dilution limit
   changes. The lab goes by the volume that I registered, unless it measured another at check-in.
3. A positive pool whose parts all test negative is flagged, and its animals aren't cleared, not
   even for a while.
4. No technician is offered a pool that's larger than the dilution limit in force, and a negative
   that's reported for one clears nobody.
5. No other rancher is told my name, or my animals' tags, samples or results, beyond what they can
   infer from sharing a pool. Only I can cancel my sample, and only staff can check it in.
6. A job is with one technician at a time, and only that technician can report its result.
7. My sample is always in just one place: expected, waiting, rejected or in the lab's tests. Once it
   reaches the lab it gets a result or is rejected, even if its pool is split, the limit changes or
   someone else's tube is rejected. A result or a rejection never changes or gets lost.
8. No technician is asked to draw from a tube that's still expected, or that has been rejected. So no
   animal is cleared by a tube that didn't come.
9. Once my animal's tube is rejected after being in a positive pool, no sample that I register for it
   from then on is pooled.
10. If my tag is accepted, I can look my animal up by it, and it has no character that I can't see.
11. I can't add a second animal whose tag differs from one of mine only in case, in the dot on an i, or
    by a blank character.
12. Every saved animal keeps its samples and results, and any tag that has found it still does. Its tag
    only changes by being respelled for a new sample.
13. There's always a veterinarian, and no request takes over or removes another veterinarian's
    account.

## Other rules

### Tags

- A tag belongs to its rancher. Accents count, so `Mía` and `Mia` are two animals.
- A new sample respells its animal's tag, so `Bess` is listed as `BESS` once a sample is registered
  under that.
- `B7` gets 409 `similar_tag` beside a saved `B7` that has a blank.

### Registering

- If one sample in a registration is refused, none is registered. It's refused first for a tag that's
  given twice, and then for its first entry with any other fault. A rancher has at most 100,000 animals.
- A sample too small for an individual test is refused. One too small to be pooled as well is tested
  alone, and so is one that runs that low as its pool is split.
- An animal can have any number of samples, but gets another only if its last was flagged, inconclusive
  or rejected. The new one's result stands, so it may clear a flagged animal.
- A sample is tested alone if any earlier one of its animal's was flagged, inconclusive or rejected
  after being in a positive pool. That's decided when it's registered.

### Checking in and rejecting

- A sample reaches the lab at check-in if `check_in` was on when it was registered, and otherwise at
  once. An expected sample never expires.
- A check-in is final, even if its volume was typed wrongly. The tube can still be rejected.
- Two spellings of one label count as giving it twice. A check-in is refused for that first, and then
  for its first entry that's unknown or isn't expected. The refusal's `field` is like `tubes[1]`.
- When a tube in an open job is rejected, the samples before it in that job go into one new job, and
  those after it into another. So a neighbor may be tested alone.

### Pools and results

- The service screens for one trait. Pools mix ranchers' samples, in the order that they reached the lab.
- The pool size is the one within the dilution limit, which is at most 128, that's expected to take
  the fewest tests per animal if positive pools can be halved. From a rate of about 30%, that's 1.
  It ignores volumes, though samples with little to spare take more tests.
- An unclear test is repeated once, if the samples allow. After that a pool is split, and a single
  sample is inconclusive.
- A negative part of a positive pool stays `testing` until another part is positive, or the pool is
  flagged.
- A positive pool with no positive part is flagged, even if some parts stay unclear or a rejected tube
  could explain it. The flag doesn't spread to a larger pool that it came from, whose negative parts
  are cleared.
- A flagged pool's rejected samples stay `rejected`, and don't count as flagged. The veterinarian sees
  them among the pool's animals, each with its tube's `reason`.
- A reported result is final, even if it was typed wrongly. So is a write-off, and a result that comes
  after it is refused, even a positive one.
- A claim doesn't expire, even if its technician loses their role. The veterinarian writes it off.
- Tests saved counts finished batches, where a batch is a first pool and all that came from it. It's
  their cleared and carrier samples less their tests, so it can be negative. A write-off is a test.

### Settings

- The expected rate can change at any time, and affects the samples that aren't pooled yet.
- The draws can't change while a job is unfinished, or so that a waiting sample would be too small to
  pool. Expected tubes don't hold up a change.
- A job that's over a lowered limit stays too large, even if the limit is raised again before it
  ends. A withdrawn job shows a `draw_ul` of 0, and claiming, reporting, releasing or writing it off
  gets 409 `withdrawn`.

### People and what they see

- Ranchers can infer some things from sharing a pool. By when their statuses change, they can tell how
  many samples were waiting, and that their pool was positive or flagged. If all but one of a pool's
  samples are theirs, and they're cleared at different times, they can tell that the other is likely
  a carrier. They aren't told whose it is or its tag, but a neighbor may guess. When a rejected tube's
  successor is tested alone, they can tell that its pool was positive.
- Technicians see labels, and never tags or ranchers. The veterinarian sees those only for animals
  that were in a flagged pool.
- Nothing is deleted.
- Someone who is given a new password keeps their role, animals and claims. It has to be one that
  joining would accept, so it can't be their name, and it can't have a NUL. A retry under the same
  `idempotency-key` gets 409 `already_done`, since a request with a password isn't stored.
- `REMOVE_VET` takes effect after `VET_NAME`, and for good. If it names the only veterinarian, or
  someone who isn't one, the server logs a warning and starts.
