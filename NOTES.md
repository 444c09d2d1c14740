# Notes

## Rules that must always hold

1. My animal is named a carrier only after its own sample tests positive.
2. Pooling always leaves enough of my sample for one individual test, even if the dilution limit
   changes. The lab goes by the volume that I registered, unless it measured another at check-in.
3. A positive pool whose parts all test negative is flagged, and its animals aren't cleared, not
   even for a while.
4. No technician is offered a pool that's larger than the dilution limit in force, and a negative
   that's reported for one clears nobody.
5. No other rancher is told my name, or my animals' tags, samples or results, beyond what they can
   infer from sharing a pool. Only I can cancel my sample, and only staff can check it in.
6. A job is with one technician at a time, and only that technician can report its result.
7. My sample is always in just one place: expected, waiting, rejected or in the lab's tests. Once it
   reaches the lab it gets a result or is rejected, even if its pool is split, the limit changes or
   someone else's tube is rejected. A result or a rejection never changes or gets lost.
8. No technician is asked to draw from a tube that's still expected, or that has been rejected. So no
   animal is cleared by a tube that didn't come.
9. Once my animal's tube is rejected after being in a positive pool, no sample that I register for it
   from then on is pooled.
10. If my tag is accepted, I can look my animal up by it, and it has no character that I can't see.
11. I can't add a second animal whose tag differs from one of mine only in case, in the dot on an i, or
    by a blank character.
12. Every saved animal keeps its samples and results, and any tag that has found it still does. Its tag
    only changes by being respelled for a new sample.
13. There's always a veterinarian, and no request takes over or removes another veterinarian's
    account.

## Other rules

### Tags

- A tag belongs to its rancher, and has 1 to 64 characters. Tags that differ only in case, or in spaces
  at their ends, name the same animal. Accents count, so `Mía` and `Mia` are two animals.
- A new sample respells its animal's tag, so `Bess` is listed as `BESS` once a sample is registered
  under that.
- A new tag gets 400 if it has any of these, anywhere in it:
  - A control character such as a tab, a line or paragraph separator, or a mark of the text's direction.
  - A character that Unicode calls ignorable (`Default_Ignorable_Code_Point`), such as U+200B, a joiner
    or a byte order mark.
  - Another blank: U+2800, U+2D7F, U+303F, U+FFF9 to U+FFFC, U+1107F, U+13430 to U+13442, U+16FE4,
    U+1BC9D or U+1D159.
  - A space that isn't a plain one, such as U+00A0, unless it's at an end of the tag.
  - A mark of garbled text: U+FFFD, or a private-use character that Stet keeps for an invalid byte.
  - A part that's just `.` or `..`, where `/`, `\` and `;` separate parts.
- A new animal gets 409 `similar_tag` if its tag would match another of its rancher's were `i`, `I`, `ı`
  and `İ` one letter, even one that's earlier in the same registration. So does `B7` beside a saved `B7`
  with a blank, or a tag with a plain space for a saved blank that can leave a gap. The message gives
  the other tag.
- A saved animal whose tag would be refused as new stays separate and listed. It can get a new sample
  under its tag exactly as it's listed.

### Registering

- If one sample in a registration is refused, none is registered. It gets 400 if it names an animal
  twice, and is otherwise refused for its first entry with a fault. The `field` is like `samples[1]`.
- An entry is refused for its tag's characters, then as `already_sampled` or `similar_tag`, then as
  `not_set_up`, and then as `too_little` if it's too small for an individual test.
- A rancher has at most 100,000 animals.
- An animal can have any number of samples, but gets another only if its last was flagged, inconclusive
  or rejected. The new one's result stands, so it may clear a flagged animal.
- A sample is tested alone if any earlier one of its animal's was flagged, inconclusive or rejected
  after being in a positive pool. That's decided when it's registered.

### Checking in and rejecting

- A sample reaches the lab at check-in if `check_in` was on when it was registered, and otherwise at
  once. An expected sample never expires.
- A tube that's checked in waits, is tested alone or is rejected as `too_little`, by the settings in
  force then. Ranchers see `measured_ul`, and a rejection's `reason`, on their samples.
- A check-in is final, even if its volume was typed wrongly. The tube can still be rejected.
- Labels are read in either case, with O as 0, and I or L as 1.
- If one tube is refused, none is checked in. A check-in is refused first for a label that's given twice,
  however it's spelled, and then for its first entry that's unknown or isn't expected. The `field` is
  like `tubes[1]`.
- When a tube in an open job is rejected, the job is withdrawn. The samples before it go into one new
  job, and those after it into another, so a neighbor may be tested alone. Jobs that are over still list
  the tube, and still count as tests.
- Rejecting a tube gets 409 `already_claimed` while its job is claimed, and 409 `too_late` if it's
  already rejected or has no test left.

### Pools and results

- The service screens for one trait. Pools mix ranchers' samples, in the order that they reached the lab.
- The pool size is the one within the dilution limit, which is at most 128, that's expected to take
  the fewest tests per animal if positive pools can be halved. From a rate of about 30%, that's 1.
  It ignores volumes, though samples with little to spare take more tests.
- A sample too small for both a pool and an individual test is tested alone, and so is one that runs
  that low as its pool is split.
- An unclear test is repeated once, if the samples allow. After that a pool is split, and a single
  sample is inconclusive.
- A negative part of a positive pool stays `testing` until another part is positive, or the pool is
  flagged.
- A positive pool with no positive part is flagged, even if some parts stay unclear or a rejected tube
  could explain it. The flag doesn't spread to a larger pool that it came from, whose negative parts
  are cleared.
- A flagged pool's rejected samples stay `rejected`, and don't count as flagged. The veterinarian sees
  them among the pool's animals, each with its tube's `reason`.
- A flagged pool's `kind` is `some_parts_unclear` if any of its samples is neither rejected nor has had a
  negative test. Otherwise it's `some_tubes_rejected` if one is rejected, or else `all_parts_negative`.
- A `withdrawn` job is in no list, isn't a test, and shows a `draw_ul` of 0. Claiming, reporting,
  releasing or writing it off gets 409 `withdrawn`. The jobs that replace it aren't repeats.
- A reported result is final, even if it was typed wrongly. So is a write-off, and a result that comes
  after it is refused, even a positive one.
- A claim doesn't expire, even if its technician loses their role. The veterinarian writes it off.
- Tests saved counts finished batches, where a batch is a first pool and all that came from it. It's
  their cleared and carrier samples less their tests, so it can be negative. A write-off is a test.

### Settings

- The expected rate and the dilution limit can change at any time. A new rate or a higher limit only
  affects the samples that aren't pooled yet.
- The draws can't change while a job is unfinished, or so that a waiting sample would be too small to
  pool. Expected tubes don't hold up a change.
- A lower limit at once withdraws each open job that's too large. Its samples go into new jobs, halved
  until each fits, and so do those of any later job that would be too large.
- A claimed job that's too large stays with its holder, and stays too large even if the limit is raised
  again. A positive counts, but a negative is recorded as `unclear`. However it ends as `unclear`, it's
  split and not repeated. If it's released, it's withdrawn.

### People and what they see

- Ranchers can infer some things from sharing a pool. By when their statuses change, they can tell how
  many samples were waiting, and that their pool was positive or flagged. If all but one of a pool's
  samples are theirs, and they're cleared at different times, they can tell that the other is likely
  a carrier. They aren't told whose it is or its tag, but a neighbor may guess. When a rejected tube's
  successor is tested alone, they can tell that its pool was positive.
- Technicians see labels, and never tags or ranchers. The veterinarian sees those only for animals
  that were in a flagged pool.
- Nothing is deleted.
- Someone who is given a new password keeps their role, animals and claims. It has to be one that
  joining would accept, so it can't be their name, and it can't have a NUL. A retry under the same
  `idempotency-key` gets 409 `already_done`, since a request with a password isn't stored.
- `REMOVE_VET` takes effect after `VET_NAME`, and for good. If it names the only veterinarian, or
  someone who isn't one, the server logs a warning and starts.
