# Pooled herd sample testing

This HTTP service helps a veterinarian screen cattle for an uncommon inherited trait, with fewer tests
than one for each animal. Ranchers register samples, the service combines them into pools, and lab
technicians test those. A negative pool clears all of its animals with one test. A positive pool is
halved until each carrier has tested positive alone. Each rancher sees their own animals' results, and
the veterinarian sees inconsistent pools and the tests saved.

[SPEC.md](SPEC.md) is the brief, and [NOTES.md](NOTES.md) has the detailed rules.

## Screening a first pool

Build the server with `stet build`, and start it with the veterinarian's first login:

    VET_NAME=vet VET_PASSWORD='a long password' tmp/main

It listens on `HOST` and `PORT` (127.0.0.1:8080), and keeps its data in the folder `DATA` (data/).
In another Bash shell, this admits a rancher and a technician, and clears three animals with one test.
Volumes are in microliters.

```sh
api() { curl -s -X "$2" "127.0.0.1:8080$3" -H "Authorization: Bearer $1" ${4:+--json "$4"}; echo; }
enter() { curl -s "127.0.0.1:8080/$1" -d "name=$2&password=a+long+password"; }
field() { grep -o "\"$1\":\"[^\"]*" | head -1 | cut -d'"' -f4; }

vet=$(enter login vet | field token)
ann=$(enter join ann | field token)
tess=$(enter join tess | field token)
api $vet PUT /people/$(api $ann GET /me | field id)/role '{"role":"rancher"}'
api $vet PUT /people/$(api $tess GET /me | field id)/role '{"role":"technician"}'
api $vet PUT /settings '{"expected_rate":0.02,
  "assay":{"dilution_limit":3,"pooled_draw_ul":20,"individual_draw_ul":100}}'

api $ann POST /samples '{"samples":[{"tag":"A1","volume_ul":500},
  {"tag":"A2","volume_ul":500},{"tag":"A3","volume_ul":500}]}'
job=$(api $tess GET /jobs | field id)
api $tess POST /jobs/$job/claim
api $tess POST /jobs/$job/result '{"outcome":"negative"}'

api $ann GET /animals/A1  # "status":"cleared"
api $vet GET /summary     # "tests_saved":2
```

A rancher knows an animal by its *tag*, and the lab knows its tube by a *label*. A *job* is one test.
The *dilution limit* is the most samples that a pool may have, and a *draw* is how much a test takes
from each tube.

If tubes take a while to reach the lab, turn on `check_in`. A new sample then joins no pool until staff
(a technician or a veterinarian) check its tube in. In the same shell:

```sh
api $vet PUT /settings '{"expected_rate":0.02,"check_in":true,
  "assay":{"dilution_limit":3,"pooled_draw_ul":20,"individual_draw_ul":100}}'
label=$(api $ann POST /samples '{"samples":[{"tag":"A4","volume_ul":500}]}' | field label)
api $tess POST /arrivals '{"tubes":[{"label":"'$label'","measured_ul":480}]}'  # "status":"waiting"
```

## Statuses and routes

| An animal is | When |
|-|-|
| `expected` | Its tube hasn't been checked in yet |
| `waiting` | Its sample is waiting for a pool |
| `testing` | Its sample has gone into a job, and has no result yet |
| `cleared` or `carrier` | It has its answer |
| `flagged` | It was in a positive pool that had no positive part, and needs a new sample |
| `inconclusive` | Its own test stayed unclear, and it needs a new sample |
| `rejected` | Its tube was lost, damaged, too small or cancelled, and it needs a new sample |

| Who | Route | What it does |
|-|-|-|
| Anyone | `POST /join`, `POST /login` | Takes a `name` and `password`, and returns a `token`. Someone new is a `visitor` |
| Signed in | `GET /me`, `PUT /me/password`, `POST /logout` | A change of password takes `password` and `new_password` |
| All but visitors | `GET /settings` | Shows the rate, the assay, `check_in` and the pool size |
| Rancher | `POST /samples` | Registers up to 1,000 samples, and returns the `label` to write on each tube |
| | `GET /animals?status=`, `GET /animals/:tag` | Shows their own animals' results |
| | `POST /tubes/:label/cancel` | Cancels a sample of their own that's still expected |
| Staff | `GET /jobs?status=`, `GET /jobs/:id` | Shows jobs that are `open` (the default), `claimed` or `mine`, with the labels to test and how much to draw from each |
| | `POST /pools` | Pools the samples that are waiting for a full pool |
| | `POST /arrivals` | Checks in up to 1,000 `tubes`, each with its `label` and perhaps its `measured_ul` |
| | `GET /tubes` | Lists the `tubes` that are expected, oldest first, each with its `registered_at` |
| | `GET /tubes/:label` | Shows any sample's status and volumes, and the `job` that it's in |
| | `POST /tubes/:label/reject` | Rejects a tube that's expected, waiting or in an open job, with a `reason` of `lost` or `damaged` |
| Technician | `POST /jobs/:id/claim` | Takes a job |
| | `POST /jobs/:id/result` | Reports an `outcome` of `positive`, `negative` or `unclear` |
| | `POST /jobs/:id/release` | Gives back a job for which nothing was drawn |
| Veterinarian | `GET /people`, `PUT /people/:id/role` | Makes someone a `rancher`, a `technician` or a `visitor` again |
| | `PUT /people/:id/password` | Gives anyone but a veterinarian a `new_password`, and ends their sessions |
| | `PUT /settings` | Sets the expected rate, the assay and, if it's given, `check_in` |
| | `POST /jobs/:id/write-off` | Ends a claim whose result will never come, as `unclear` |
| | `GET /inconsistencies` | Lists flagged pools, with their parts, animals and ranchers |
| | `GET /summary` | Counts samples by status, tests run and tests saved |

If a list has a `next`, pass it as `?from=` for the following page. To retry a write safely, send an
`idempotency-key` header. Errors look like `{"error":"already_claimed","message":"…"}`.

## Looking after the server

To add another veterinarian, start the server with a new `VET_NAME` and `VET_PASSWORD`. To remove one
who has left, start it with `REMOVE_VET` set to their name, which makes them a visitor and ends their
sessions. One start can do both, and the only veterinarian is never removed.

When you upgrade, the new release opens the saved data as it is, without checking it against newer
rules, and samples that are already registered carry on as they were. Take a backup first, since the old
release may not open the data afterwards.

## Warnings

- **Stop the server before restoring a backup.** If its folder is swapped while it runs, it can accept
  registrations that aren't there after a restart.
- **Two names can look alike,** so admit someone by the id that they read from `GET /me`.
- **The veterinarian can sign in as anyone whom they give a password,** and so can see a rancher's
  animals or report a technician's jobs. Whoever gets one should change it, by `PUT /me/password`.
- **A removed veterinarian still knows the passwords that they gave,** and keeps any other account that
  they made. Their successor should go through `GET /people`.
- **Two tags can look alike.** Invisible characters are refused, but fonts differ in what they leave
  blank, and some characters look the same, such as the Latin `A` and the Cyrillic `А`.
- **Tags match in either case, but `I` only matches `i`,** and not the Turkish `ı`, nor does `İ` match
  `i`. So looking up `SARIKIZ` doesn't find `Sarıkız`.
- **Release a job only if nothing was drawn for it.** Otherwise report `unclear`.
- **A rejected tube doesn't explain a positive pool.** If no other part tests positive, the pool is
  flagged, and its other animals need new samples. Whatever becomes of the pool, all later samples of
  that tube's animal are tested alone.
- **Raising the individual draw can get expected tubes rejected on arrival,** as `too_little`.
- **Lowering the dilution limit doesn't undo earlier results,** even a negative for a pool that's over
  the new limit. Animals that it cleared stay cleared, and it still clears those that are waiting for
  the other parts of their pool.

## What's proved, and what's only tested

SPEC.md's three rules are proved, for any results, rejections and changes of limit, in any order:

1. **An animal is named a carrier only after its own sample tests positive,** and it always is then.
2. **Pooling always leaves enough of each sample for one individual test,** and no tube runs dry, so
   long as technicians draw what each job shows. That goes by the measured volume, if there is one.
3. **A positive pool whose parts all test negative is flagged, and its animals aren't cleared.** That
   also holds if some parts stay unclear. Only a new sample can clear a flagged animal.

### Also proved

The first five of these hold for every route, including any that's added later.

- **Results.** A sample is cleared exactly when it has had a negative test, and each positive pool that
  it was in has a positive part. It's only inconclusive after an unclear or written-off test of its own.
  If the lab does its jobs, every pooled sample gets a result or is rejected, in fewer than four jobs
  for each sample. A result or a rejection never changes.
- **Samples.** The lab knows of just the tubes that were registered, and each keeps its label and
  volumes. Each is in just one place, so one that's expected or rejected is in no unfinished job. No
  animal or sample is dropped, and only a flagged, inconclusive or rejected sample is followed by
  another. Once one is flagged, inconclusive or rejected from a positive pool, no sample that's then
  registered for its animal is pooled.
- **Jobs.** A job is only withdrawn if it's over a lowered limit, or if one of its tubes is rejected
  while it's open. It then draws nothing, and each of its samples is in another job or rejected.
- **The limit.** No open job is larger than the limit in force, and no negative is recorded for a job
  that's larger. The waiting tubes always fit in one pool.
- **Roles.** Only a veterinarian changes the settings, only staff check in a tube or reject a pooled
  one, and only its rancher saves an animal or cancels its sample. Only a technician claims a job, and
  only its holder can report or release it, though a veterinarian can write it off.
- **Requests.** Registering saves the tag and volume that were sent. Only an expected tube can be
  checked in, and it's rejected just if it's too small to test. When staff reject a label, that tube is
  rejected and no other. `POST /pools` leaves no tube waiting.
- **Replies.** An animal is shown its own samples' statuses, and its record can only be opened for its
  rancher or a veterinarian. Other herds make no difference to a lookup, except through shared pools.
  A job's id leads back to it. A flag only blames an unclear test or a rejected tube if there was one.

The proofs trust the store, sign-in and JSON libraries. They assume that each tube has the label and
volume that the lab goes by, and that nothing was drawn for a released job. Most say what a request
does if it succeeds, so it's mostly only tested that a valid one is accepted. Those about samples and
the limit show that a new server starts out right, and that every change keeps it so.

### Checked, but not proved

The server checks these on every write, and refuses one that breaks them:

- No label belongs to two animals, or to two tubes in the lab's tests.
- No route skips check-in while it's on.
- A tube that isn't pooled is only rejected for a reason that fits it and the caller's role.
- An animal is kept under its own tag, and a herd is within its limit.
- A new tag has no refused character and isn't similar to another, by the tests that registering uses.

The compiler checks that no route can use the permissions that reach a veterinarian's account, apart
from changing one's own password.

### Only tested

- Each route passes on the caller and the values that it was sent, and refuses with the right code.
  Handwritten labels are read correctly, and a cancellation reaches the tube that it names.
- The right tags are refused, and one that's accepted or already saved finds its animal.
- Pools have the best size, fill in order of arrival, and are split and repeated as NOTES.md says.
  A sample is pooled if nothing calls for testing it alone.
- A new limit is accepted while a job is out, and new draws aren't.
- A tube's details, the lists and the totals are right and complete, and a flag always blames an
  unclear test if a sample stayed unclear.
- Only the right people read the jobs and reports, or give a password, and a veterinarian always remains.
- No reply gives away an animal, its result or whose it is, beyond what NOTES.md allows. Those tests
  don't cover the two routes that set a password.
- Acknowledged work survives crashes, races and retries.

The tests also play whole generated seasons, and compare them with a separate lab notebook. To run the
proofs and the tests, use `stet prove --thorough` and `stet test --thorough --scripts`.
