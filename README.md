# Pooled herd sample testing

An HTTP service that screens cattle for an uncommon inherited trait. Ranchers register samples, the
service combines them into pools, and technicians test those. A positive pool is halved until each
carrier has tested positive alone. The veterinarian sees inconsistent pools and the tests saved.

## Running it

Build it with `stet build`, and start it with the veterinarian's first login:

    VET_NAME=vet VET_PASSWORD='a long password' tmp/main

It listens on `HOST` and `PORT` (127.0.0.1:8080), and keeps its data in the folder `DATA` (data/).
In another shell, this takes one pool from start to finish:

```sh
api() { curl -s -X "$2" "127.0.0.1:8080$3" -H "Authorization: Bearer $1" ${4:+--json "$4"}; echo; }
enter() { curl -s "127.0.0.1:8080/$1" -d "name=$2&password=a+long+password"; }
field() { grep -o "\"$1\":\"[^\"]*" | head -1 | cut -d'"' -f4; }

vet=$(enter login vet | field token)
ann=$(enter join ann | field token)
tess=$(enter join tess | field token)
api $vet PUT /people/$(api $ann GET /me | field id)/role '{"role":"rancher"}'
api $vet PUT /people/$(api $tess GET /me | field id)/role '{"role":"technician"}'
api $vet PUT /settings '{"expected_rate":0.02,
  "assay":{"dilution_limit":3,"pooled_draw_ul":20,"individual_draw_ul":100}}'

api $ann POST /samples '{"samples":[{"tag":"A1","volume_ul":500},
  {"tag":"A2","volume_ul":500},{"tag":"A3","volume_ul":500}]}'
job=$(api $tess GET /jobs | field id)
api $tess POST /jobs/$job/claim
api $tess POST /jobs/$job/result '{"outcome":"negative"}'

api $ann GET /animals/A1  # "status":"cleared"
api $vet GET /summary     # "tests_saved":2
```

## Routes

| Who | Route | What it does |
|-|-|-|
| Anyone | `POST /join`, `POST /login` | Takes a `name` and `password`, and returns a `token`. Someone new is a `visitor` |
| Signed in | `GET /me`, `PUT /me/password`, `POST /logout` | A change of password takes `password` and `new_password` |
| All but visitors | `GET /settings` | The rate, the assay and the pool size. Volumes are in microliters |
| Rancher | `POST /samples` | Registers up to 1,000 samples, and returns the `label` to write on each tube |
| | `GET /animals?status=`, `GET /animals/:tag` | Their own animals' results |
| Technician, vet | `GET /jobs?status=`, `GET /jobs/:id` | Jobs that are `open` (the default), `claimed` or `mine`, with the labels to test and how much to draw from each |
| | `POST /pools` | Pools the samples that are waiting for a full pool |
| Technician | `POST /jobs/:id/claim` | Takes a job |
| | `POST /jobs/:id/result` | Reports an `outcome` of `positive`, `negative` or `unclear` |
| | `POST /jobs/:id/release` | Gives a job back, **only if nothing was drawn**. Otherwise report `unclear` |
| Veterinarian | `GET /people`, `PUT /people/:id/role` | Makes someone a `rancher`, a `technician` or a `visitor` again |
| | `PUT /settings` | Sets the expected rate and the assay |
| | `POST /jobs/:id/write-off` | Ends a claim whose result will never come, as `unclear` |
| | `GET /inconsistencies` | Flagged pools, with their parts, animals and ranchers |
| | `GET /summary` | Samples by status, tests run and tests saved |

An animal is `waiting` for a pool, then `testing`, and then `cleared`, a `carrier`, `flagged` (it was
in a positive pool that no part explained) or `inconclusive` (its own test stayed unclear). The last
two need a new sample.

If a list has a `next`, pass it as `?from=` for the following page. To retry a write safely, send an
`idempotency-key` header. Errors look like `{"error":"already_claimed","message":"…"}`.

## What's proved, checked and tested

**Proved,** for any results in any order (src/batch.stet and src/verdicts.stet):

- A sample's verdict is "carrier" exactly when it has tested positive alone.
- Pooling leaves enough of each sample for one individual test, and no job asks for more than is
  left. That goes by the volume that was registered, and by technicians drawing what they're told.
- A positive pool whose parts are all negative or unclear is flagged, and none of its samples is
  cleared. A sample is cleared exactly when it has had a negative test, and each positive pool that
  it was in has a positive part.
- A verdict doesn't change when more jobs are claimed or reported.
- No pool is larger than the dilution limit of the assay that it was made under.
- A job can only be claimed while it's open, and only reported by whoever claimed it. The
  veterinarian's write-off is the one other way to end it, and that's checked and tested.
- An animal's stored row can only be read for its rancher or a veterinarian.

**Checked on every write,** which is refused otherwise (src/state.stet): who may change the settings,
an animal or a job; that no result is changed or removed; that no sample is in two batches; and that
a new batch follows the lab's assay.

**Only tested:** that an animal is matched to its own tube and shown that tube's verdict; that every
sample reaches a verdict; the best pool size, and how pools are split and repeated; that no reply shows
one rancher another's animals; who may read the jobs and reports; the veterinarian's lists and
totals; and that acknowledged work survives crashes, races and retries. src/season.tests compares
whole seasons with a separate lab notebook.
