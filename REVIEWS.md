# Reviews

## 2027-01-07, of cbc74cb

One small bug, in tags. None was found in pooling, verdicts, volumes, access or storage.

### Bug: a tag with a blank character is accepted, so a carrier can be registered again and cleared

- **Input:** Ann registers `A1` at 100 µL, and it tests positive. She then sends `POST /samples` with
  `{"samples":[{"tag":"A1\u2800","volume_ul":100}]}`, and that sample tests negative. U+2800 is the
  blank braille cell, which looks like a space.
- **Right answer:** 400, as `A1\u200b` gets. Rule 9 of NOTES.md says that an accepted tag "has no
  character that I can't see".
- **What it did:** 201. `GET /animals` then has `A1` as `carrier`, and what reads as a second `A1` as
  `cleared`. Likewise, after registering only `B7\u2800`, `GET /animals/B7` gets 404.
- The same second animal comes of U+FFF9 and U+FFFB (annotation marks), U+FFFC (which stands for a
  picture in pasted text) and U+1D159 (a blank note head), though some fonts show a box for those.
  It takes pasted text, and only affects that rancher's own herd.

### For the owner to decide

README.md or NOTES.md allows each of these. Each was seen in the running server, and could hurt someone.

1. **The likeliest carrier can be cleared by a pool.** A3 and A4 test positive together, A3 tests
   negative alone, and A4's tube is rejected. A3 is flagged, so its next sample is tested alone. But
   A4's next sample went into a pool of four, whose negative cleared it. Should an animal whose tube
   was rejected from a flagged pool be tested alone too? This goes with the open question in NOTES.md.
2. **A pool that's known to be too dilute can still clear animals.** A pool of 32 tests positive, and
   its first 16 negative. The limit is then corrected to 4. Those 16 were still `testing`, but were
   cleared on that negative once the other half's carrier was found. No list tells the veterinarian
   which animals were cleared by a pool over the new limit.
3. **A positive that comes after a write-off leaves no mark on its pool.** It got 409
   `already_reported`. The repeat tested negative, all four animals were cleared, and
   `GET /inconsistencies` was empty. Should the veterinarian be shown it?
4. **A result that was typed wrongly can't be checked again.** After a `positive` for A1 alone, a new
   sample of A1 gets 409 `already_sampled`, and no route corrects the result.

### What was tried

All of it was on the built server, over HTTP.

- **Random seasons:** 30 of 500 steps, with check-ins, rejections, releases, write-offs, new samples,
  changes of limit, kills, and volumes at each edge. About 16,000 verdicts, the draws, the summary and
  the flagged pools all agreed with a model that was written for this review.
- **Callers:** 16 routes as a stranger and in each role, another rancher's label, a lowered role, a
  new password and `REMOVE_VET`. In 300 races of two claims and two rejections, just one won each.
- **Repeats:** a registration of 1,000 under one key, before and after a kill, and that key with
  another body and from another rancher.
- **Odd input:** over 50 tags, and odd rates, volumes, job ids, cursors and names.
- **Size:** 100,000 samples in pools of 128, with 10% carriers, through all 71,898 tests. Just the
  carriers were named. The summary, a filter of the whole herd and a restart each took under 0.4 s,
  as did lowering the limit from 128 to 1 under 100,000 samples.
- **Storage:** a second server on the same folder doesn't start. With its journal cut short, the
  server starts with what came before the cut, and logs that it removed a torn line.

## 2027-01-07, of 6253885

A second review of the same code, which looked where the first didn't. It found one more small bug in
tags, and none elsewhere. The bug and the four questions above are still open.

### Bug: a tag with a Turkish ı or İ is a second animal in another case, so a carrier can be cleared

- **Input:** Ann registers `Sarıkız` at 100 µL, and it tests positive. She then sends `POST /samples`
  with `{"samples":[{"tag":"SARIKIZ","volume_ul":100}]}`, which is that name in capitals, and that
  sample tests negative.
- **Right answer:** 409 `already_sampled`, as `BESSIE` gets after `Bessie`. NOTES.md says that tags
  that differ only in case name the same animal, and gives no exception.
- **What it did:** 201. `GET /animals` then has `Sarıkız` as `carrier` and `SARIKIZ` as `cleared`.
  Before the second sample, `GET /animals/SARIKIZ` got 404.
- `İnci` and `inci` do the same. The Greek and German pairs that were tried matched. It only affects
  that rancher's own herd.

### For the owner to decide

README.md or NOTES.md allows each of these. Each was seen in the running server, and could hurt someone.

1. **Draws that were typed wrongly can't be corrected while a job is out.** With draws of 2 and 10 µL
   typed for 20 and 100, the correction got 409 `lab_busy`. The open pool went on asking for 2 µL, and
   its negative cleared four animals. The other way out is to reject sound tubes. Should open jobs be
   withdrawn, as they are for a wrong limit?
2. **A slip at check-in can use up a sample.** A tube that was registered at 110 µL was checked in as
   1100, and a second check-in got 409 `not_expected`. Its jobs asked for 140 µL, so its own test would
   have had only 70 of the 100 that it needs. One that was checked in as 11 was rejected for good.
   Should a volume be correctable until the tube is first drawn?
3. **Raising the individual draw dooms tubes that are on their way, with no warning.** With a sample of
   150 µL expected, raising it from 100 to 200 got a plain 200. The tube was rejected as `too_little`
   on arrival.
4. **A removed veterinarian can keep other ways in.** Before `REMOVE_VET`, they gave Ann a password and
   signed in as her, and made an account of their own a technician. Afterwards the first still read
   Ann's animals, and the second the jobs. Should README.md tell the new veterinarian to go through
   `GET /people`, and replace the passwords that the old one gave?
5. **A stranger can join under a name that looks like someone else's.** `tеss`, with a Cyrillic е, was
   accepted beside `tess`. The name is all that `GET /people` gives the veterinarian to go by, and a
   technician's results are final.
6. **A pool's negative half is cleared though no carrier was ever found.** A1 to A4 test positive, A1
   and A2 negative, A3 and A4 positive, and then each of those negative alone. A1 and A2 were cleared.
   The owner has settled that a flag doesn't spread, so this is only for the record.

### What was tried

All of it was on the built server, over HTTP.

- **Many callers, with restarts:** three ranchers, six technicians and a veterinarian who kept changing
  the limit, all at once through 41 kills and stops, each retrying under its key. Of 33,640 samples and
  20,193 results, none was lost or doubled. No verdict was wrong, no tube was overdrawn, and no claimed
  job had a rejected tube.
- **Upgrades:** 12 unfinished seasons that were saved by the builds of 370d2c0, c219d1c and fd9514c. Each
  opened as it was, and finished under a lower limit, with rejections. The old builds then refused the
  data, and did it no harm.
- **Storage:** a journal that can't grow and full memory each get 507. A flipped bit, at each of 60
  places in the journal, stops the start. A linked folder works. If the journal is replaced or the
  folder deleted while in use, writes get 503. When the folder was swapped for a copy, one more write
  got 201 before that began, and wasn't in the copy.
- **Tags:** 25,216 accepted ones, nearly all made of `/`, `.`, `%`, `?` and the like, each led back to
  its animal once it was percent-encoded, and the list's pages had them all.
- **Bodies and accounts:** repeated, misspelled and mistyped fields are refused. Odd passwords that the
  veterinarian gives work. If a visitor has taken the new `VET_NAME`, they don't get the role, the old
  veterinarian stays, and the log says both.
- **Pool size:** it was the best one for each of 19 rates at all 128 limits, by a separate calculation.
- **Size:** lowering the limit from 128 to 1 under 500,000 samples took 0.4 s, and a restart 1 s. An
  animal with 3,000 samples, and 20 flagged pools of 128 with every later test unclear, slowed nothing.
- README.md's first example runs as it's written.
