# Reviews

## 2027-01-06, at 0c1c419
I ran the built worker over sockets against fakes of my own, and found two bugs. Nothing was committed twice, discarded after a commit or brought back by a straggler.

I tried odd piece names, upload ids, options, times and manifest JSON; redirects, early refusals and lost replies; and a stop during six kinds of stalled call. At size I tried a 2 GB photo, 30,000 photos, 20,000 manifests, 100,000 skipped uploads, and 3,000 inspections with 300 jobs. In 1,060 random histories with corrections, two workers with different skip lists, kills, and failed or delayed calls, every ending was the one that the order of arrival gives.

### Bugs
**1. A revision written as `1.00` or `2.00` makes a manifest unusable, so a whole inspection is lost or the wrong pieces are filed.**
- Input: at hour 0, upload to `elm` the header `pipe`, the photo `a.jpg`, and a manifest that lists both and has `"revision": 1.00`. Run `--once` at hour 24.
- Right answer: `committed elm`, as with `1.0`. SERVICES.md asks for a whole number from 1 to 999, accepts `2.0`, and rules out only an exponent. So rule 3 in NOTES.md forbids a discard.
- What it did: it printed `discarded elm`, `missing the manifest of elm` and an `ignored` line with `it isn't a usable manifest`, and cleared every upload. `2.00` and `1.000000`, as C's `%f` writes it, do the same.
- As a correction: upload `pipe`, `m1` listing `pipe` and `a.jpg`, `m2` with `"revision": 2.00` listing `pipe` and `b.jpg`, then `a.jpg` and `b.jpg`. It should file `pipe` and `b.jpg`, as with `2.0` (rule 8). It filed `pipe` and `a.jpg`, and cleared `b.jpg`.

**2. Once a service has been failing some calls for about 20 seconds, `--attempts` isn't honored.** Work is put off, but not lost.
- Input: a whole inspection with 400 photos. The inbox answers 503 to the first fetch of each upload, and serves the second. Run `--once --attempts 10`.
- Right answer: `committed elm` and exit 0. `--help` says that `--attempts` is "how many times to try a call", and no call needs more than two.
- What it did: after 21 s it gave up on one photo after a single try, and exited with 1. It logged `client: not retried, because a site keeps failing and its retry budget is used up`. A second run committed. It also gives up if each first fetch stalls past `--timeout 200ms`, though SPEC.md says that slow calls are retried.
- Broken inspections take sound ones' retries too. Put 200 inspections whose photo always gets 500 ahead of 20 whole ones whose manifest gets one 500, and run `--once`. Nine of the 20 got one try and were left for later. Without the 200, all 20 were committed.

### For the owner to decide
I saw each of these. All but the last are gaps that NOTES.md or README.md names. Those that you settled in earlier tickets are left out.
1. **Should a file on the skip list be able to block an inspection for good?** Upload `pipe`, `Thumbs.db`, 40 photos and a manifest that lists them all. The records service answers 415 to `Thumbs.db`. Every run with `--skip Thumbs.db` exits with 1, and only `pipe` is staged, even 100 days later. A correction that drops `Thumbs.db` doesn't help, since the inspection was already whole. This is the open question in NOTES.md, and it goes against the ticket's first "must hold".
2. **Should a file on the skip list be able to cost a survey?** If the manifest lists `Thumbs.db`, and that file changed before it was uploaded, the inspection is discarded although everything else came. The run prints both `missing photo Thumbs.db of elm` and `ignored photo Thumbs.db of elm: it's on the skip list`.
3. **May filed pieces be reported as ignored?** If every reply to a commit is lost, `committed elm` is never printed. The next run prints `ignored … of elm: the inspection is already committed` for each piece that was filed. A crew might send the survey again under a new id.
4. **May unread standard error halt all the work?** With it on a pipe that nobody read, one refused photo's failure lines filled the pipe. A whole inspection that came afterward wasn't committed, though jobs were free.
5. **Are these delays acceptable?** With 1,000 open inspections that each have a skipped file, and 50 ms a call, a run makes 2,000 calls that change nothing, and a new inspection behind them waits 26 s. Four stalled inspections also take all four jobs: a fifth waited 4.4 s with `--timeout 1s`, which would be about two minutes by default.
6. **Should names that aren't UTF-8 work?** Photos named `\udce4.jpg` and `\udcf6.jpg` (Latin-1 `ä` and `ö`, as Python writes them) count as one name twice, so their inspection is discarded. Also, `--skip` accepts such a name's raw bytes but doesn't match the piece. Writing U+FFFD in their place does.
7. **Should a small slip in a manifest's JSON cost a survey?** One that gives `"inspection": "elm"` twice, or has `NaN` in a field that the worker doesn't use, is unusable, and its inspection is discarded. SERVICES.md doesn't mention either.
