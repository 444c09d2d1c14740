# Pooled herd sample testing

An HTTP service that screens cattle for an uncommon inherited trait. Ranchers register samples, the
service combines them into pools, and technicians test those. A positive pool is halved until each
carrier has tested positive alone. The veterinarian sees inconsistent pools and the tests saved.

## Running it

Build it with `stet build`, and start it with the veterinarian's first login:

    VET_NAME=vet VET_PASSWORD='a long password' tmp/main

It listens on `HOST` and `PORT` (127.0.0.1:8080), and keeps its data in the folder `DATA` (data/).
In another shell, this takes one pool from start to finish:

```sh
api() { curl -s -X "$2" "127.0.0.1:8080$3" -H "Authorization: Bearer $1" ${4:+--json "$4"}; echo; }
enter() { curl -s "127.0.0.1:8080/$1" -d "name=$2&password=a+long+password"; }
field() { grep -o "\"$1\":\"[^\"]*" | head -1 | cut -d'"' -f4; }

vet=$(enter login vet | field token)
ann=$(enter join ann | field token)
tess=$(enter join tess | field token)
api $vet PUT /people/$(api $ann GET /me | field id)/role '{"role":"rancher"}'
api $vet PUT /people/$(api $tess GET /me | field id)/role '{"role":"technician"}'
api $vet PUT /settings '{"expected_rate":0.02,
  "assay":{"dilution_limit":3,"pooled_draw_ul":20,"individual_draw_ul":100}}'

api $ann POST /samples '{"samples":[{"tag":"A1","volume_ul":500},
  {"tag":"A2","volume_ul":500},{"tag":"A3","volume_ul":500}]}'
job=$(api $tess GET /jobs | field id)
api $tess POST /jobs/$job/claim
api $tess POST /jobs/$job/result '{"outcome":"negative"}'

api $ann GET /animals/A1  # "status":"cleared"
api $vet GET /summary     # "tests_saved":2
```

To add another veterinarian, start it with a new `VET_NAME` and `VET_PASSWORD`. To remove one who has
left, start it with `REMOVE_VET` set to their name, which makes them a visitor and ends their sessions.
One start can do both, and the only veterinarian is never removed.

## Routes

| Who | Route | What it does |
|-|-|-|
| Anyone | `POST /join`, `POST /login` | Takes a `name` and `password`, and returns a `token`. Someone new is a `visitor` |
| Signed in | `GET /me`, `PUT /me/password`, `POST /logout` | A change of password takes `password` and `new_password` |
| All but visitors | `GET /settings` | The rate, the assay, `check_in` and the pool size. Volumes are in microliters |
| Rancher | `POST /samples` | Registers up to 1,000 samples, and returns the `label` to write on each tube |
| | `GET /animals?status=`, `GET /animals/:tag` | Their own animals' results |
| | `POST /tubes/:label/cancel` | Gives up on a sample of their own that's still expected |
| Technician, vet | `GET /jobs?status=`, `GET /jobs/:id` | Jobs that are `open` (the default), `claimed` or `mine`, with the labels to test and how much to draw from each |
| | `POST /pools` | Pools the samples that are waiting for a full pool |
| | `POST /arrivals` | Checks in up to 1,000 `tubes`, each with its `label` and perhaps its `measured_ul` |
| | `GET /tubes` | The `tubes` that are expected, oldest first, each with its `registered_at` |
| | `GET /tubes/:label` | Any sample's status and volumes, and the `job` that it's in |
| | `POST /tubes/:label/reject` | Gives up on a tube that's expected, waiting or in an open job, with a `reason` of `lost` or `damaged` |
| Technician | `POST /jobs/:id/claim` | Takes a job |
| | `POST /jobs/:id/result` | Reports an `outcome` of `positive`, `negative` or `unclear` |
| | `POST /jobs/:id/release` | Gives a job back, **only if nothing was drawn**. Otherwise report `unclear` |
| Veterinarian | `GET /people`, `PUT /people/:id/role` | Makes someone a `rancher`, a `technician` or a `visitor` again |
| | `PUT /people/:id/password` | Gives anyone but a veterinarian a `new_password`, and ends their sessions |
| | `PUT /settings` | Sets the expected rate, the assay and, if it's given, `check_in`. The draws can't change while a job is out |
| | `POST /jobs/:id/write-off` | Ends a claim whose result will never come, as `unclear` |
| | `GET /inconsistencies` | Flagged pools, with their parts, animals and ranchers |
| | `GET /summary` | Samples by status, tests run and tests saved |

An animal is `waiting` for a pool, then `testing`, and then `cleared`, a `carrier`, `flagged` (it was
in a positive pool that no part explained) or `inconclusive` (its own test stayed unclear). With
check-in it starts as `expected`, and if its tube is given up on, it's `rejected`. A flagged,
inconclusive or rejected animal needs a new sample.

A flagged pool's `kind` is `some_parts_unclear` if any of its samples is neither rejected nor has had a
negative test. Otherwise it's `some_tubes_rejected` if one is rejected, or else `all_parts_negative`.

**The veterinarian can sign in as anyone whom they give a password,** and so can see a rancher's animals
or report a technician's jobs. Whoever gets one should change it, by `PUT /me/password`.

If a list has a `next`, pass it as `?from=` for the following page. To retry a write safely, send an
`idempotency-key` header. Errors look like `{"error":"already_claimed","message":"…"}`.

## Tags

A tag has 1 to 64 characters. A new one gets 400 if it has any of these, anywhere in it:

- A control character such as a tab, a line or paragraph separator, or a mark of the text's direction.
- A character that Unicode calls ignorable (`Default_Ignorable_Code_Point`), such as U+200B, a joiner
  or a byte order mark.
- Another blank: U+2800, U+2D7F, U+303F, U+FFF9 to U+FFFC, U+1107F, U+13430 to U+13442, U+16FE4,
  U+1BC9D or U+1D159.
- A space that isn't a plain one, such as U+00A0, unless it's at an end of the tag.
- A mark of garbled text: U+FFFD, or a private-use character that Stet keeps for an invalid byte.
- A part that's just `.` or `..`, where `/`, `\` and `;` separate parts.

An animal that already has such a tag is in `GET /animals`, and can get a new sample under the tag
exactly as it's listed. A new animal gets 409 `similar_tag` if its tag is that one without its blanks,
or with plain spaces for those that can leave a gap.

Tags that differ only in case, or in spaces at their ends, name the same animal. **But matching case
pairs `I` only with `i`,** and not with the Turkish `ı`, nor `İ` with `i`. So looking up `SARIKIZ` doesn't
find `Sarıkız`. A new animal gets 409 `similar_tag` if its tag would match another of its rancher's were
those four one letter, even one that's earlier in the same registration. The message gives the other
tag. Saved animals with similar tags stay separate, and can get new samples.

A registration that names one animal twice gets 400, before any 409 or 422. Its `field` is the first
entry that repeats an earlier one, such as `samples[1]`.

**Two tags can still look alike.** Fonts differ in what they leave blank, and some characters look the
same, such as the Latin `A` and the Cyrillic `А`.

## Checking tubes in

With `"check_in":true` in the settings, a new sample is `expected`, and is in no pool until staff check
its tube in. Changing the setting doesn't affect samples that are already registered.

```sh
api $tess POST /arrivals '{"tubes":[{"label":"7TKN3AYQ4Y","measured_ul":480}]}'
```

The lab goes by `measured_ul` from then on, if it's given. The tube waits for a pool, is tested alone
or is rejected as `too_little`, by the settings in force then. If one tube is refused, none is checked
in, and the refusal's `field` says which it was.

Staff can reject an expected or waiting tube as `lost` or `damaged`, and its rancher can cancel an
expected one. That's final. The animal's next sample is pooled like a first one, unless an earlier one
was flagged, inconclusive or rejected after being in a positive pool. Ranchers see `measured_ul` and
`reason` on their samples.

Labels are read in either case, with O as 0, and I or L as 1. Data from before check-in opens as it is,
but going back to that release may take a backup.

## A tube that breaks after it's pooled

Staff can also reject a tube whose job is open, in any round of testing. That job becomes `withdrawn`,
so it isn't a test and draws nothing. Its other samples go at once into one or two new jobs, which
aren't repeats. Jobs that are over still list the tube, and still count as tests.

If its job is claimed, the request gets 409 `already_claimed`, so have the holder release or report it
first. A pooled tube with no unfinished job gets 409 `too_late`.

**A rejected tube doesn't explain a positive pool.** If no other part tests positive, the pool is
flagged, and its other animals need new samples.

If the tube had been in a pool that tested positive, **all of its animal's later samples are tested
alone,** whatever becomes of that pool. Those that an earlier release registered carry on as they are.

Data from before this opens as it is, but going back to that release may take a backup.

## Correcting the dilution limit

`PUT /settings` takes a new limit at any time, if both draws stay the same. A higher one only affects
samples that aren't pooled yet. A lower one applies at once to all unfinished work:

- An open job that's too large becomes `withdrawn`, and is in no list. It isn't a test, and draws
  nothing. Its samples go into new jobs, halved until each fits, and so do those of any later job that
  would be too large.
- A claimed job that's too large stays with its holder. A positive counts, but a negative is recorded
  as `unclear`. However it ends as `unclear`, it's split and not repeated. If it's released, it's
  withdrawn.

**Results that were reported before the change stand,** even a negative for a pool that's over the new
limit. Animals that it cleared stay cleared, and it still clears those that are waiting for the other
parts of their pool.

## What's proved, checked and tested

A *batch* is a first pool and all the jobs that come from it. A sample's *verdict* is its final status:
`cleared`, `carrier`, `flagged`, `inconclusive` or `rejected`.

**Proved of a batch,** for any results, rejections and lowered limits, in any order (src/batch.stet,
verdicts.stet and draws.stet):

- A sample is a carrier exactly when it has tested positive alone.
- If technicians draw what each job shows, from the labels that it shows, pooling leaves enough of
  each sample for one individual test, and no tube runs dry. That goes by the measured volume, if
  there is one.
- Every sample of a positive pool goes into a smaller job, unless it's rejected. A sample is only
  inconclusive after an unclear test of its own, and a write-off counts as one.
- A positive pool whose parts are all negative or unclear is flagged, and so is each of its samples
  that isn't rejected. A sample is cleared exactly when it has had a negative test, and each positive
  pool that it was in has a positive part.
- A sample is only in testing while its batch has a job to do, and a batch has fewer than four jobs
  for each sample. So if the lab does its jobs, every sample in a batch gets a verdict.
- No open job is larger than its batch's dilution limit, and a negative for a claimed one that's larger
  is recorded as `unclear`. Lowering the limit withdraws just the open jobs that are over it.
- A withdrawn job draws nothing and has no result, and its samples are all in other jobs or rejected.
- A tube can be rejected exactly when its job is open, and a refusal changes nothing. Just that job is
  withdrawn, and each of its other samples is in a new open job. There are at most two, and neither
  is a repeat.
- A sample's verdict is `rejected` exactly when its own tube was, and no open or claimed job lists
  that tube.
- A job can be claimed exactly when it's open. Whoever claimed it can report or release it, and
  nobody else can.

**Proved of what's shown** (src/results.stet, herd.stet, hiding.stet, jobs.stet and oversight.stet):

- An animal is shown the verdict on the tube that has its label. If no batch has it, it's shown as
  `expected`, `rejected` or `waiting`, by where the tube is. So are its earlier samples. The rules
  above are about each sample, so a flagged animal can be cleared by a new one.
- Once a tag has been read from the path, a lookup gives the rancher their own animal, if they have one
  with that tag. Other ranchers' animals make no difference to the answer, except through the pools
  that they share, which can give away another sample's result (NOTES.md).
- An animal's stored record can only be opened for its rancher or a veterinarian. The server's other
  code can still find its tag, label, owner and result, so it's only tested that no route leaks them.
- A job's id leads back to that job.
- A flagged pool's kind is only `some_parts_unclear` if one of its samples that isn't rejected has had
  an unclear test of its own. Any other's is `some_tubes_rejected` exactly when it has a rejected tube.

**Proved of every route,** including any that's added later (src/state.stet, custody.stet,
places.stet and dilution.stet):

- The tubes that are expected, waiting, rejected or in a batch are just those that were registered,
  with the same labels and registered volumes.
- Each tube is in just one of those four places, where one that's rejected after it was pooled counts
  as in its batch. So one that's expected, or was rejected before it was pooled, is in no job and is
  never shown a test's result. No sample that's shown as `rejected` is in an unfinished job.
- A tube only stops being expected by a technician's or a veterinarian's request, or by being
  cancelled, which only its rancher can do. Only staff reject a pooled tube, and only while its job is
  open. A rejection is final, and so is its reason.
- A tube that's waiting or in a batch keeps its measured volume, or its lack of one.
- The waiting tubes always fit in one pool under the lab's assay.
- No animal or sample is dropped, and only a flagged, inconclusive or rejected sample is followed by
  another.
- If one of an animal's samples is flagged or inconclusive, or was rejected after being in a positive
  pool, each that's registered for it from then on has a batch to itself, unless it's still expected or
  is rejected first.
- A sample's verdict never changes, and an animal that's cleared or a carrier stays so.
- Only a veterinarian changes the settings, and only its rancher saves an animal. A new batch
  follows the lab's assay. It keeps its draws, and its limit can only fall, to the lab's.
- No open job is larger than the limit in force, and no negative is recorded for a job that's larger.
  A negative from before the limit was lowered can still clear animals afterwards.
- Only a technician claims a job, and only its holder reports or releases it. The one other way to
  end it is a veterinarian's write-off, as `unclear`. A job is only withdrawn if it's over its batch's
  limit, or if it's open and one of its tubes is rejected. A claimed one is only withdrawn by its
  holder.

**Proved of particular requests** (src/herd.stet and pooling.stet):

- Registering saves the tag and the volume that were sent. With `check_in` on, the tube is expected.
- Only an expected tube can be checked in. It's rejected as `too_little` if it hasn't enough for an
  individual test, and otherwise enters the lab with the volume that was measured.
- When staff reject a label, that tube is rejected and no other. For a rancher's cancel, it's only
  proved that the tube is one of their own.
- `POST /pools` leaves no tube waiting.

**Where the proofs stop.** They trust the store, sign-in and JSON libraries, that each tube has the
label that was registered and the volume that the lab goes by, and that nothing was drawn for a job
that's released. Most say what a request does if it succeeds, so it's mostly only tested that a valid
one is accepted. The rules on tubes, samples and the limit hold of a new server and are kept by every
change, but data that was saved before a rule was added isn't checked against it.

**Checked on every write, but not proved** (src/state.stet). A write that breaks one of these is refused:

- No label belongs to two animals or is in two batches.
- No route skips check-in while it's on.
- A tube that isn't pooled is only rejected for a reason that fits it and the caller's role.
- An animal is kept under its own tag, and a herd is within its limit.
- A new tag passes the same test of its characters that registering uses.
- A new animal's tag isn't similar to another in its herd, by the same test that registering uses.

**Checked by the compiler:** no route can use the permissions that reach a veterinarian's account,
apart from changing one's own password (package.stet).

**Only tested:**

- **Requests:** that each route passes on the caller, id, label, volume, reason and outcome that it was
  sent; how a written label is read; and which 409 a refused rejection gets.
- **Tags:** which characters are refused; which tags are similar; that an accepted tag can be looked up;
  that one that's given twice gets 400; and that an earlier release's tags still find their animals.
- **Pooling:** the best pool size; that pools fill in order of arrival; where they're cut; when tests
  are repeated; and that a sample is pooled if nothing calls for testing it alone.
- **Settings:** that a new limit is accepted while a job is out, and new draws aren't.
- **What's shown:** a tube's lookup, measured volume, reason and job; the lists' filters and pages; that
  every open job and every flagged pool is listed; and the rest of the veterinarian's lists and totals,
  including that a withdrawn job isn't counted as a test, and that a flagged pool is always
  `some_parts_unclear` if a sample stayed unclear.
- **Access:** who may read the jobs and reports; that another rancher's cancel gets the same 404 as an
  unknown label; giving a password, and that it's refused for a veterinarian; and `REMOVE_VET`, and
  that it always leaves one.
- **Failures:** that acknowledged work survives crashes, races and retries.

src/season.tests compares whole seasons, with check-ins, rejections and changes of limit, with a
separate lab notebook. src/privacy.tests checks that no other reply gives away an animal, its result or
whose it is, beyond what NOTES.md allows. It doesn't cover the two routes that set a password.
