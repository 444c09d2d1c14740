# Notes

## Open questions

- **Should `B7` be refused if `B7` followed by U+2800 is already saved?** It is, with 409 `similar_tag`,
  by rule 17. So that animal can only get a new sample under its tag as it's listed, blank and all.
- **Should a new sample change how an animal's tag is written?** It does, so `Bess` is listed as `BESS`
  once a sample is registered under that. The same tags find it, so that's taken to keep rule 18.

## Rules that must always hold

1. My animal is named a carrier only after its own sample tests positive.
2. Pooling always leaves enough of my sample for one individual test, by the measured volume if there
   is one.
3. A positive pool whose parts all test negative is flagged, and its animals aren't cleared, not
   even for a while.
4. No technician is offered a pool that's larger than the dilution limit in force, and a negative
   that's reported for one clears nobody.
5. No other rancher is told my name, or my animals' tags or results. They may only infer what comes
   of sharing a pool, as described below.
6. A job is with one technician at a time, and only that technician can report its result.
7. Every sample that reaches the lab gets a result or is rejected. A result or a rejection that I've
   been given doesn't change or get lost.
8. My sample is never left out, whether it's waiting or its pool is split, and the lab goes by the
   volume that I registered, unless it measured another at check-in.
9. If my tag is accepted, I can look my animal up by it, and it has no character that I can't see.
   README.md lists those.
10. There's always a veterinarian, and no request takes over or removes another veterinarian's
    account.
11. Changing the dilution limit loses no sample, changes no result that was given, and leaves enough
    of each sample for one individual test.
12. A sample that was expected is in no job until it's checked in, and a rejected one is in no
    unfinished job from the time that it's rejected. So no animal is cleared by a tube that didn't come.
13. Every registered sample is in just one place: expected, waiting, rejected or in the lab's tests.
    Only staff can check it in, and no other rancher can cancel it or learn of it, beyond rule 5.
14. Once a tube is rejected, no technician is asked to draw from it, and its sample stays `rejected`.
15. When someone else's tube is rejected, my sample isn't left out, and still gets a result.
16. Once my animal's tube is rejected after being in a positive pool, no sample that I register for it
    from then on is pooled.
17. I can't add a second animal whose tag differs from one of mine only in case, in the dot on an i, or
    by a blank character that README.md lists.
18. Every saved animal keeps its tag, samples and results, and any tag that has found it still does.

## Other rules

- The service screens for one trait. Pools mix ranchers' samples, in the order that they were checked
  in, or registered if they needed no check-in.
- The owner accepts what ranchers can infer from sharing a pool. By when their statuses change, they
  can tell how many samples were waiting, and that their pool was positive or flagged. If all but one
  of a pool's samples are theirs, and they're cleared at different times, they can tell that the
  other is likely a carrier. They aren't told whose it is or its tag, but a neighbor may guess.
  When a rejected tube's successor is tested alone, they can tell that its pool was positive.
- The pool size is the one within the dilution limit, which is at most 128, that's expected to take
  the fewest tests per animal if positive pools can be halved. From a rate of about 30%, that's 1.
  The owner has settled that it ignores volumes, though samples with little to spare take more tests.
- A sample too small for an individual test is refused. One too small to be pooled as well is tested
  alone, and so is one that runs that low as its pool is split.
- The owner has settled when a sample reaches the lab: at check-in if `check_in` was on when it was
  registered, and otherwise at once. An expected sample never expires.
- A tube that's checked in with no `measured_ul` goes by its registered volume, so it's rejected as
  `too_little` if the individual draw has since been raised above that.
- The owner has settled that a check-in is final, even if its volume was typed wrongly. The tube can
  still be rejected.
- When a tube in an open job is rejected, the samples before it in that job go into one new job, and
  those after it into another. So a neighbor may be tested alone.
- Two spellings of one label count as giving it twice. A check-in is refused for that first, and then
  for its first entry that's unknown or isn't expected. The refusal's `field` is like `tubes[1]`.
- An unclear test is repeated once, if the samples allow. After that a pool is split, and a single
  sample is inconclusive.
- A negative part of a positive pool stays `testing` until another part is positive, or the pool is
  flagged.
- A positive pool with no positive part is flagged even if some parts stay unclear. The flag doesn't
  spread to a larger pool that it came from, whose negative parts are cleared.
- The owner has settled that it's flagged even if a rejected tube could explain it. Such samples stay
  `rejected`, and the veterinarian sees them among the pool's animals, each with its tube's `reason`.
  They don't count as flagged.
- The owner has settled that a reported result is final, even if it was typed wrongly, or is a negative
  from before the limit was lowered. So is a write-off, and a result that comes after it is refused,
  even a positive one.
- A claim doesn't expire, even if its technician loses their role. The veterinarian writes it off.
- A tag belongs to its rancher. Accents count, so `Mía` and `Mia` are two animals.
- An animal gets another sample only if its last was flagged, inconclusive or rejected. It's tested
  alone if any earlier one was flagged, inconclusive or rejected after being in a positive pool. That's
  decided when it's registered. Its result stands, so it may clear a flagged animal.
- The owner has settled that an animal can have any number of samples, since the veterinarian admits
  each rancher and can make them a visitor again.
- If one sample in a registration is refused, none is registered. It's refused first for a tag that's
  given twice, and then for its first entry with any other fault. A rancher has at most 100,000 animals.
- The expected rate can change at any time, and affects the samples that aren't pooled yet.
- The owner has settled that the draws can't change while a job is unfinished, and that expected tubes
  don't hold up a change. Nor can the draws change so that a waiting sample would be too small to pool.
- A job that's over a lowered limit stays too large, even if the limit is raised again before it
  ends. A withdrawn job shows a `draw_ul` of 0, and reporting, releasing or writing it off gets 409
  `withdrawn`, as claiming it does.
- Tests saved counts finished batches, where a batch is a first pool and all that came from it. It's
  their cleared and carrier samples less their tests, so it can be negative. A write-off is a test.
- Technicians see labels, and never tags or ranchers. The veterinarian sees those only for animals
  that were in a flagged pool.
- Nothing is deleted.
- The veterinarian can give a new password to anyone but a veterinarian. That ends their sessions,
  and their role, animals and claims stay theirs. It has to be one that joining would accept, so it
  can't be their name, and it can't have a NUL. A retry under the same `idempotency-key` gets 409
  `already_done`, since a request with a password isn't stored.
- Starting the server with a new `VET_NAME` adds another veterinarian. After that, `REMOVE_VET` makes
  the one that it names a visitor for good, and ends their sessions. If it names the only
  veterinarian, or someone who isn't one, the server logs a warning and starts.
