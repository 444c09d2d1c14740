# Reviews

## 2027-01-07, of cbc74cb

One small bug, in tags. None was found in pooling, verdicts, volumes, access or storage.

### Bug: a tag with a blank character is accepted, so a carrier can be registered again and cleared

- **Input:** Ann registers `A1` at 100 µL, and it tests positive. She then sends `POST /samples` with
  `{"samples":[{"tag":"A1\u2800","volume_ul":100}]}`, and that sample tests negative. U+2800 is the
  blank braille cell, which looks like a space.
- **Right answer:** 400, as `A1\u200b` gets. Rule 9 of NOTES.md says that an accepted tag "has no
  character that I can't see".
- **What it did:** 201. `GET /animals` then has `A1` as `carrier`, and what reads as a second `A1` as
  `cleared`. Likewise, after registering only `B7\u2800`, `GET /animals/B7` gets 404.
- The same second animal comes of U+FFF9 and U+FFFB (annotation marks), U+FFFC (which stands for a
  picture in pasted text) and U+1D159 (a blank note head), though some fonts show a box for those.
  It takes pasted text, and only affects that rancher's own herd.

### For the owner to decide

README.md or NOTES.md allows each of these. Each was seen in the running server, and could hurt someone.

1. **The likeliest carrier can be cleared by a pool.** A3 and A4 test positive together, A3 tests
   negative alone, and A4's tube is rejected. A3 is flagged, so its next sample is tested alone. But
   A4's next sample went into a pool of four, whose negative cleared it. Should an animal whose tube
   was rejected from a flagged pool be tested alone too? This goes with the open question in NOTES.md.
2. **A pool that's known to be too dilute can still clear animals.** A pool of 32 tests positive, and
   its first 16 negative. The limit is then corrected to 4. Those 16 were still `testing`, but were
   cleared on that negative once the other half's carrier was found. No list tells the veterinarian
   which animals were cleared by a pool over the new limit.
3. **A positive that comes after a write-off leaves no mark on its pool.** It got 409
   `already_reported`. The repeat tested negative, all four animals were cleared, and
   `GET /inconsistencies` was empty. Should the veterinarian be shown it?
4. **A result that was typed wrongly can't be checked again.** After a `positive` for A1 alone, a new
   sample of A1 gets 409 `already_sampled`, and no route corrects the result.

### What was tried

All of it was on the built server, over HTTP.

- **Random seasons:** 30 of 500 steps, with check-ins, rejections, releases, write-offs, new samples,
  changes of limit, kills, and volumes at each edge. About 16,000 verdicts, the draws, the summary and
  the flagged pools all agreed with a model that was written for this review.
- **Callers:** 16 routes as a stranger and in each role, another rancher's label, a lowered role, a
  new password and `REMOVE_VET`. In 300 races of two claims and two rejections, just one won each.
- **Repeats:** a registration of 1,000 under one key, before and after a kill, and that key with
  another body and from another rancher.
- **Odd input:** over 50 tags, and odd rates, volumes, job ids, cursors and names.
- **Size:** 100,000 samples in pools of 128, with 10% carriers, through all 71,898 tests. Just the
  carriers were named. The summary, a filter of the whole herd and a restart each took under 0.4 s,
  as did lowering the limit from 128 to 1 under 100,000 samples.
- **Storage:** a second server on the same folder doesn't start. With its journal cut short, the
  server starts with what came before the cut, and logs that it removed a torn line.
