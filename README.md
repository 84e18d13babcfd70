# batcher

Sewer crews survey pipes, and upload each inspection in pieces: a header that says which pipe it was, codes that describe its defects, and photos. They also upload a *manifest*, which lists the pieces that belong. These reach an upload inbox in any order, and some may never come.

batcher is the worker that moves inspections from that inbox to the city's records service, so that the city gets all of an inspection or none of it. It *stages* each piece there as it arrives. An inspection is *whole* once its manifest and every piece listed there have arrived intact and before its deadline. The worker then *commits* it, which files those pieces for good. If the deadline passes first, it has *expired*, and the worker *discards* it, which removes all that was staged. Either ending *settles* the inspection, and until then it's *open*. The deadline is 24 hours after the inbox receives the inspection's first upload, unless you choose another time.

## Try it
You need Stet, and Python 3.10 or later. Run these from the top of the project.

    stet build
    python3 test/example.py tmp/main --once --jobs 1

The first command builds the worker as tmp/main. The second starts stand-ins for both services on the loopback address, runs the worker against them, and stops them. Their inbox has two inspections that were uploaded a day ago. All of `elm` came, but one of the photos of `oak` didn't. It prints this:

    committed elm
    discarded oak
    missing photo roots.jpg of oak

## Running it for real
The worker needs two services that answer as [SERVICES.md](SERVICES.md) describes. Put their addresses in the environment variables `INBOX_URL` and `RECORDS_URL`, and their tokens in `INBOX_TOKEN` and `RECORDS_TOKEN`. Then run it in one of these ways.

    tmp/main                                # polls until SIGTERM or Ctrl-C
    tmp/main --once --deadline 2h --jobs 8  # deals with what's waiting or due, and exits
    tmp/main --skip Thumbs.db --skip x.tmp  # leaves pieces with those names alone
    tmp/main --help                         # lists the options, such as timeouts and retries

Each turn of work on one inspection is called a *visit*. The worker keeps no state between visits, so you can kill it at any moment, and a second worker does no harm. It goes only by the inbox's clock, so a worker that was down for days still commits what arrived in time.

When it's asked to stop, it starts no more visits, gives those under way 8 seconds (`--grace`), and exits with 0. A second signal cuts them off at once. Either can take about 7 seconds longer if nobody is reading standard error. With `--once` it exits with 1 if a call failed for good or a stop left work undone. That includes losing a race with another worker, but not a fetch that a copy stood in for. A bad option or setting gives 2.

### When uploads go wrong
The worker prints what it does on standard output, and reports failures on standard error. These are the main cases, and [NOTES.md](NOTES.md) has the exact rules.

- **A piece is lacking.** The worker prints `waiting for photo joint.jpg of elm` when the manifest comes. A crew can send its manifest again to ask what's still lacking.
- **The manifest is wrong.** A crew can correct it by sending one with a higher `revision`, until the inspection is whole or its deadline passes. The worker prints `accepted revision 2 of elm`. The manifest that's in force is the *standing* one, and the order of arrival decides which that is, however late the worker looks.
- **A piece isn't listed.** It gets a `holding` line, and is staged in case a correction lists it. If none does, it gets an `ignored` line and is left out. It doesn't stop the commit.
- **Stray files come along.** With `--skip Thumbs.db`, a piece of exactly that name is *skipped*, so it isn't fetched or staged. But if a whole inspection's manifest lists that piece, it's filed like any other.
- **The records service *refuses* a piece,** as with a 413. Each visit reports that in a line such as `batcher: left ash for later: asking the records service to stage photo root.jpg: the peer refused it: 413`. The other pieces are still staged, and the crew hears what's lacking. A correction can drop the piece until the inspection is whole. After that, the commit waits until the service takes it.
- **An upload can't be fetched.** A copy that came intact and in time stands in for it, so sending it again helps. A manifest that can't be fetched may be a correction, so its inspection stays open, even past the deadline. A repeat that came while its manifest stood holds nothing up. Rule 7 in NOTES.md gives the two limits on that.

### Limits of the output
- **The lines aren't a ledger.** After a lost reply or a kill, or with two workers, one may be missing or repeated. If every reply to a discard is lost, or its lines can't be written, no later run prints its `discarded` or `missing` lines. The records service has the truth.
- **Keep reading both streams.** A visit waits for its lines to be read, so unread output holds up the work, though not a stop. If nobody reads standard error, failure lines can fill it and halt all the work.
- **If a line can't be written,** as on a full disk, the visit fails and its uploads stay in the inbox. A closed pipe ends the worker with 141.

## What's proved and what's only tested
In short, the proofs are about a single visit, and go by what the two services tell it. A visit commits only a whole inspection, with exactly the listed pieces. It discards only one that isn't whole and is past its deadline. It never clears an upload from the inbox while the inspection may still need it. And if it doesn't fail, it has made any commit or discard that was due.

It's only tested that visits add up to the right ending across retries, kills and two workers, and that they succeed when the services work. The same goes for sharing out the jobs, stopping, the options and the printed lines. One thing is checked on every call instead: a download has to match its digest before it's used.

`stet prove --thorough` checks the proofs, and `stet test --thorough --scripts` runs the tests.

### What's proved of each rule
The numbers are those of the rules in NOTES.md, and the comments on the claims use them too. The claims are on `Batcher.visit` and its steps in src/inspection.stet, unless another file is named. All of them hold whatever is on the skip list.

1. **Only a whole inspection is committed.**
   - A visit asks to commit exactly the standing manifest's pieces, and only when every one has been staged.
   - It stages only a piece that came intact and in time, with the bytes that its digest names. If the inspection is whole, it stages only listed pieces.
   - It fetches only uploads that came intact and in time. Given an upload's copies, it gives up only once the fetch of each has failed (src/inbox.stet). That it finds all of the copies, and tries the oldest first, is only tested.
   - A manifest whose JSON is accepted is usable just when its inspection, revision and list meet the rules in SERVICES.md. It's read as exactly the revision and pieces that the crew gave, as long as their names are valid Unicode (src/pieces.stet). Which ways of writing it are accepted is only tested, such as that a revision may be `2.00`, but not `2e0` or `"2"`.
2. **An inspection is settled once.** A visit commits or discards it at most once, retries aside, and only if it found the record open.
3. **A whole inspection is never discarded.**
   - A visit asks for a discard only when the record's deadline has passed and the inspection isn't whole. If it finds the record open and doesn't fail, it has committed an inspection that was whole.
   - It opens a record only for this inspection. The deadline that it gives is the time of the first upload in the inbox's list, plus the time allowed.
   - A declared or listed digest means the same whichever of its letters are capitals (src/pieces.stet and src/rules.stet).
   - While the standing manifest and the record stay the same, more uploads or more time can't stop an inspection from being whole (src/rules.stet).
4. **An expired inspection is discarded.**
   - If a visit finds the record open and doesn't fail, it has discarded an inspection that was past its deadline and wasn't whole. It doesn't first store a manifest, stage or clear anything, so a failure of those can't hold the discard up.
   - While the standing manifest and the record stay the same, later uploads can't make an expired inspection whole (src/rules.stet).
5. **Nothing that's needed leaves the inbox.**
   - A visit clears only this inspection's uploads, and only after reading its record. If the inspection stays open, it leaves exactly the skipped and refused uploads, and loses nothing that came intact and in time and may be needed. Each such piece is staged before it's cleared, listed or not, and a correction is cleared only once the record has a revision at least as high.
   - Storing a manifest, staging, committing, discarding and clearing count as done only if the service answered 204. The body of each write holds just the deadline, manifest, bytes, pieces or upload ids that it was given (src/inbox.stet and src/records.stet).
6. **A slow inspection doesn't starve the others.** This is only tested.
7. **The order of arrival decides.**
   - A visit stops taking uploads exactly when every piece of the manifest then standing is staged or has come, and judges by that manifest (src/manifests.stet).
   - Before it stores a manifest, every other intact, in-time manifest that it took has been fetched, or else cleared. All that it clears so early are copies of the record's manifest.
8. **A replaced manifest isn't filed.**
   - A visit starts from the record's manifest, and takes the uploads in order. An upload becomes the standing manifest just when it's an intact, in-time, usable manifest that's the first or has a higher revision. A copy of the standing one changes nothing. Any other intact, in-time manifest that the visit takes is fetched before it's passed over (src/manifests.stet).
   - It stores only the standing manifest, and only if the record has none or a lower revision. That's done before anything is staged or committed.
9. **A skipped upload is left alone.** A visit fetches or stages a header, codes or a photo whose name is on the skip list only if the inspection is whole and its manifest lists that piece. Such a piece can still fail the run and hold up the commit.
10. **A refusal holds up only the refused piece.** If the inspection stays open, a refusal doesn't stop the staging or the reporting. Once those have begun, only another failure to fetch, stage or print does. Otherwise every intact, in-time piece ends up staged, skipped or refused. Which statuses are refusals, and what the lines say, is only tested.

It's also proved that only a visit calls the services, apart from the three calls that look for work (src/main.stet), and that the running worker prints to standard output only by a call that a stop can interrupt (src/worker.stet).

### Where the proofs stop
- **They stop at one visit.** That nothing is committed twice, discarded after a commit or brought back by a straggler *across* retries, restarts and workers (2, 4) rests on the promises in SERVICES.md. So does the first upload in a list being the first that was ever sent. A visit takes whatever is staged to have come before the corrections that it finds. That this gives the same ending however visits are timed, cut short or overlapped (7), and that a replaced manifest never returns in a later one (8), is only tested.
- **They stop at the calls.** No claim covers a call's path or method, the names of JSON fields, or the reading of a service's reply. SHA-256 and the libraries' own claims about JSON are taken as given.
- **They stop at failure.** A worker whose every visit failed would meet the claims. That whole inspections do get committed, and expired ones discarded, is only tested. That a call gets all its `--attempts`, however many others have failed, is only tested too.

### How the rest is tested
- What the proofs stop at is tested against fakes that keep the services' promises, and that fail a test if a needed piece or manifest is cleared. The tests lose and delay calls, kill the worker at each call, and run two workers at once.
- Generated histories of two inspections are compared with a model. They have late, damaged, repeated and unlisted uploads, digests in capitals, other bytes under a listed name, unusable, rival and corrected manifests, failing services, kills, and a skip list that changes from run to run.
- Single runs are compared with another model while some calls always fail: fetching any of the uploads and their copies, storing a manifest or a correction, and staging the header. They have skip lists too.
- Generated repeats and corrections, some of which can't be fetched, have their visit cut short after each write, and have to end as if it hadn't been.
- Generated uploads to an inspection that has pieces refused are compared with the same uploads to one that has none. Staging is tried with every 4xx.
- Rule 6 is tested with up to 76 inspections that stall at every poll, ahead of sound ones and behind them.
- Finding work is tested with each of its calls refused, failing, stalled or garbled.
- Plain tests cover the options, timeouts, stopping and the printed lines. A failure's line is checked for each call that a visit makes.
- test/run.py runs the built worker over real sockets, at size and through a kill. It then loses the reply to each kind of call, stalls each and lets it take effect late, cuts each read's reply short, and overstates each reply's size, once with a copy to stand in. It also sends all 999 revisions of a manifest, skips 1,000 stray files, has 1,000 photos refused, and stops the worker while its output is unread.

## Finding your way around
- src/main.stet reads the options, and src/worker.stet finds work and shares it among the jobs.
- src/inspection.stet is a visit, and is the place to start. src/inspection_terms.stet defines the terms in its claims.
- src/manifests.stet finds the standing manifest, src/rules.stet decides whether the inspection is whole or has expired, and src/fates.stet decides what becomes of each upload. src/report.stet prints the lines.
- src/pieces.stet reads a manifest. src/inbox.stet, src/records.stet and src/service.stet make the calls.
- Most tests run the real `main` against src/fakes.tests, with the helpers in src/helpers.tests.
- test/run.py uses the stand-ins in test/stand_ins.py. After `stet build`, you can run one of its scenes by name, as in `test/run.py many_refusals`.
