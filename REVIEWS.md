# Reviews
Each review is about the commit that it names. The three bugs below have since been fixed, and the owner has answered the questions. NOTES.md has today's rules.

## 2027-01-06, at 0c1c419
I ran the built worker over sockets against fakes of my own, and found two bugs. Nothing was committed twice, discarded after a commit or brought back by a straggler.

I tried odd piece names, upload ids, options, times and manifest JSON; redirects, early refusals and lost replies; and a stop during six kinds of stalled call. At size I tried a 2 GB photo, 30,000 photos, 20,000 manifests, 100,000 skipped uploads, and 3,000 inspections with 300 jobs. In 1,060 random histories with corrections, two workers with different skip lists, kills, and failed or delayed calls, every ending was the one that the order of arrival gives.

### Bugs
**1. A revision written as `1.00` or `2.00` makes a manifest unusable, so a whole inspection is lost or the wrong pieces are filed.**
- Input: at hour 0, upload to `elm` the header `pipe`, the photo `a.jpg`, and a manifest that lists both and has `"revision": 1.00`. Run `--once` at hour 24.
- Right answer: `committed elm`, as with `1.0`. SERVICES.md asks for a whole number from 1 to 999, accepts `2.0`, and rules out only an exponent. So rule 3 in NOTES.md forbids a discard.
- What it did: it printed `discarded elm`, `missing the manifest of elm` and an `ignored` line with `it isn't a usable manifest`, and cleared every upload. `2.00` and `1.000000`, as C's `%f` writes it, do the same.
- As a correction: upload `pipe`, `m1` listing `pipe` and `a.jpg`, `m2` with `"revision": 2.00` listing `pipe` and `b.jpg`, then `a.jpg` and `b.jpg`. It should file `pipe` and `b.jpg`, as with `2.0` (rule 8). It filed `pipe` and `a.jpg`, and cleared `b.jpg`.

**2. Once a service has been failing some calls for about 20 seconds, `--attempts` isn't honored.** Work is put off, but not lost.
- Input: a whole inspection with 400 photos. The inbox answers 503 to the first fetch of each upload, and serves the second. Run `--once --attempts 10`.
- Right answer: `committed elm` and exit 0. `--help` says that `--attempts` is "how many times to try a call", and no call needs more than two.
- What it did: after 21 s it gave up on one photo after a single try, and exited with 1. It logged `client: not retried, because a site keeps failing and its retry budget is used up`. A second run committed. It also gives up if each first fetch stalls past `--timeout 200ms`, though SPEC.md says that slow calls are retried.
- Broken inspections take sound ones' retries too. Put 200 inspections whose photo always gets 500 ahead of 20 whole ones whose manifest gets one 500, and run `--once`. Nine of the 20 got one try and were left for later. Without the 200, all 20 were committed.

### For the owner to decide
I saw each of these. All but the last are gaps that NOTES.md or README.md names. Those that you settled in earlier tickets are left out.
1. **Should a file on the skip list be able to block an inspection for good?** Upload `pipe`, `Thumbs.db`, 40 photos and a manifest that lists them all. The records service answers 415 to `Thumbs.db`. Every run with `--skip Thumbs.db` exits with 1, and only `pipe` is staged, even 100 days later. A correction that drops `Thumbs.db` doesn't help, since the inspection was already whole. This is the open question in NOTES.md, and it goes against the ticket's first "must hold".
2. **Should a file on the skip list be able to cost a survey?** If the manifest lists `Thumbs.db`, and that file changed before it was uploaded, the inspection is discarded although everything else came. The run prints both `missing photo Thumbs.db of elm` and `ignored photo Thumbs.db of elm: it's on the skip list`.
3. **May filed pieces be reported as ignored?** If every reply to a commit is lost, `committed elm` is never printed. The next run prints `ignored … of elm: the inspection is already committed` for each piece that was filed. A crew might send the survey again under a new id.
4. **May unread standard error halt all the work?** With it on a pipe that nobody read, one refused photo's failure lines filled the pipe. A whole inspection that came afterward wasn't committed, though jobs were free.
5. **Are these delays acceptable?** With 1,000 open inspections that each have a skipped file, and 50 ms a call, a run makes 2,000 calls that change nothing, and a new inspection behind them waits 26 s. Four stalled inspections also take all four jobs: a fifth waited 4.4 s with `--timeout 1s`, which would be about two minutes by default.
6. **Should names that aren't UTF-8 work?** Photos named `\udce4.jpg` and `\udcf6.jpg` (Latin-1 `ä` and `ö`, as Python writes them) count as one name twice, so their inspection is discarded. Also, `--skip` accepts such a name's raw bytes but doesn't match the piece. Writing U+FFFD in their place does.
7. **Should a small slip in a manifest's JSON cost a survey?** One that gives `"inspection": "elm"` twice, or has `NaN` in a field that the worker doesn't use, is unusable, and its inspection is discarded. SERVICES.md doesn't mention either.

## 2027-01-06, second review, at 461c205
I looked where the first review didn't, again with the built worker and fakes of my own, and found one more bug. The code hasn't changed, so the first review's bugs and questions stand.

I tried HTTPS, chunked and interim replies, closed idle connections, `Retry-After`, odd service addresses, garbled declared digests, deep and 300 MB manifests, and an upload a microsecond before the deadline. I sent output to slow pipes, a socket, a terminal, a file and a closed descriptor, signaled the whole process group, suspended the worker, killed its TLS helper, and stalled 1,100 jobs at once. Memory stayed under 6 MB through three minutes of faults and 17,000 inspections. The one blemish was that on a slow terminal a failure's line can land inside a very long printed line.

In 600 random histories with uploads that can never be fetched, I cut a visit short at each of its calls and ran again. Three of the 4,029 endings differed from the uncut one, and each had the bug's unfetchable repeat.

### Bug
**One kill or failed call can leave an inspection stuck for good on a repeat of a manifest that it doesn't need.** Nothing is lost, but it's never committed or discarded.
- Input: at hour 0, upload to `elm` the header `pipe` and `m1`, which lists `pipe`, `a.jpg` and `b.jpg`, and run `--once`. Upload `m1` again, as a crew does to ask what's lacking. Every fetch of that one upload gets 500. Upload `m2`, which is revision 2 and lists `pipe` and `a.jpg`, and then `a.jpg`. Run, and kill the worker as it stages `a.jpg`, or answer 503 to staging for that run alone. Run again.
- Right answer: `accepted revision 2 of elm` and `committed elm`, as it prints without the kill. NOTES.md says that a manifest "isn't fetched, and so holds nothing up" if it "is a copy of the one that stood when it came". Rule 7 says that a kill or a failed call never changes whether an inspection is committed.
- What it did: later runs exited with 1 and `left elm for later: asking the inbox for manifest m1: the peer responded with 500`. The record was still open after 100 days. Sending the replaced `m1` yet again frees it, but only before the deadline. Sending `m2` again doesn't.
- If `m2` also lists `c.jpg`, which never comes, `elm` should be discarded at its deadline (rule 4), and without the kill it is. With the kill, `pipe` was still staged after 100 days. A failure to clear the inbox leaves it stuck too.

### For the owner to decide
I saw each of these. All are gaps that NOTES.md or README.md names.
1. **Should any 2xx count as done, where SERVICES.md says 204?** With a whole inspection waiting, I answered the staging of its photo and its commit with 200 and an HTML maintenance page, as a gateway might. The worker printed `committed elm`, cleared the inbox and exited with 0, though nothing was filed. At hour 24 it discarded `elm`, so the survey was lost. Such a reply breaks SERVICES.md, so I don't count this as a bug.
2. **May an inspection be discarded without a word?** Upload `pipe` and a manifest that also lists `a.jpg`, and run. At hour 24, lose every reply to the discard, or put the output on a full disk. That run says `left elm for later`, and the next prints nothing. No `discarded` or `missing` line ever comes, and the record no longer says what was lacking, so nothing tells the crew to send the survey again.
3. **Should one refused photo hide what else is wrong?** Upload `pipe`, `big.jpg`, a damaged `a.jpg` and a manifest that lists all three. Staging `big.jpg` gets 413, and that's all that a run reports, even after a correction drops `big.jpg`. That `a.jpg` is damaged and lacking is first said at the discard. This is the harm in the `--skip` ticket, for a file whose name you can't know beforehand.
4. **May a prompt worker do worse than a late one?** Upload `pipe` and the bug's `m1` and `m2`, then a repeat of `m1` that can't be fetched, and `a.jpg`. A worker that first looks now commits `elm`. If one also ran just after `m2`, `elm` stays open for good. The rule on manifests that can't be fetched allows that, but rule 7 doesn't.
