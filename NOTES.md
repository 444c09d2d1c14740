# Notes

## Open questions

- **When does a sample reach the lab?** The spec has no step for that, so a sample can be pooled as
  soon as it's registered. Technicians choose their jobs, and can leave one until its tubes arrive.
  A tube that never comes holds up its whole pool, and any change of draws, until the lab reports
  `unclear` often enough to split it off. A sample can't be withdrawn, or its volume corrected.
- **Should samples with little to spare get smaller pools?** Not today, since the spec sizes pools
  by the rate and the dilution limit alone. If they can spare just one pooled draw, a positive pool
  goes straight to individual tests. At a rate of 1%, that took about four times as many tests.

## Rules that must always hold

1. My animal is named a carrier only after its own sample tests positive.
2. Pooling always leaves enough of my sample for one individual test.
3. A positive pool whose parts all test negative is flagged, and its animals aren't cleared, not
   even for a while.
4. No technician is offered a pool that's larger than the dilution limit in force, and a negative
   that's reported for one clears nobody.
5. No other rancher is told my name, or my animals' tags or results. They may only infer what comes
   of sharing a pool, as described below.
6. A job is with one technician at a time, and only that technician can report its result.
7. Every sample reaches a result, and a result that I've been given doesn't change or get lost.
8. My sample is never left out, whether it's waiting or its pool is split, and the lab goes by the
   volume that I registered.
9. If my tag is accepted, I can look my animal up by it, and it has no character that I can't see.
10. There's always a veterinarian, and no request takes over or removes another veterinarian's
    account.
11. Changing the dilution limit loses no sample, changes no result that was given, and leaves enough
    of each sample for one individual test.

## Other rules

- The service screens for one trait. Pools mix ranchers' samples, oldest first.
- The owner accepts what ranchers can infer from sharing a pool. By when their statuses change, they
  can tell how many samples were waiting, and that their pool was positive or flagged. If all but one
  of a pool's samples are theirs, and they're cleared at different times, they can tell that the
  other is likely a carrier. They aren't told whose it is or its tag, but a neighbor may guess.
- The pool size is the one within the dilution limit, which is at most 128, that's expected to take
  the fewest tests per animal if positive pools can be halved. From a rate of about 30%, that's 1.
- A sample too small for an individual test is refused. One too small to be pooled as well is tested
  alone, and so is one that runs that low as its pool is split.
- An unclear test is repeated once, if the samples allow. After that a pool is split, and a single
  sample is inconclusive.
- A negative part of a positive pool stays `testing` until another part is positive, or the pool is
  flagged.
- A positive pool with no positive part is flagged even if some parts stay unclear. The flag doesn't
  spread to a larger pool that it came from, whose negative parts are cleared.
- A reported result is final, even if it was typed wrongly. So is a write-off, and a result that
  comes after it is refused, even a positive one.
- A claim doesn't expire, even if its technician loses their role. The veterinarian writes it off.
- A tag has 1 to 64 characters, and belongs to its rancher. Tags that differ only in case, or in
  spaces at their ends, name the same animal.
- A new tag is refused if it has a control character such as a tab, an invisible one such as a byte
  order mark or a joiner, the mark of garbled text (U+FFFD), or a space inside it that isn't a plain
  one. So is one with a part that's just `.` or `..`, where `/`, `\` and `;` separate parts. An animal
  that already has such a tag is in `GET /animals`, and can get a new sample under the tag exactly as
  it's listed.
- An animal gets another sample only if its last was flagged or inconclusive, and that's tested alone.
  Its result stands, so it may clear a flagged animal.
- If one sample in a registration is refused, none is registered. A rancher has at most 100,000
  animals.
- The expected rate can change at any time, and affects the samples that aren't pooled yet. The draws
  can't change while a job is unfinished, or so that a waiting sample would be too small to pool.
- A job that's over a lowered limit stays too large, even if the limit is raised again before it
  ends. A withdrawn job shows a `draw_ul` of 0, and reporting, releasing or writing it off gets 409
  `withdrawn`, as claiming it does.
- Tests saved counts finished batches, where a batch is a first pool and all that came from it. It's
  their cleared and carrier samples less their tests, so it can be negative. A write-off is a test.
- Technicians see labels, and never tags or ranchers. The veterinarian sees those only for animals
  that were flagged.
- Nothing is deleted.
- The veterinarian can give a new password to anyone but a veterinarian. That ends their sessions,
  and their role, animals and claims stay theirs. It has to be one that joining would accept, so it
  can't be their name, and it can't have a NUL. A retry under the same `idempotency-key` gets 409
  `already_done`, since a request with a password isn't stored.
- Starting the server with a new `VET_NAME` adds another veterinarian. After that, `REMOVE_VET` makes
  the one that it names a visitor for good, and ends their sessions. If it names the only
  veterinarian, or someone who isn't one, the server logs a warning and starts.
