# batcher

A worker that gathers the separately uploaded pieces of pipe inspections. It fetches them from an upload inbox and stages them in the city's records service. It commits an inspection once its manifest and every listed piece have arrived intact, and discards it if its deadline passes first. [SERVICES.md](SERVICES.md) describes both services.

- **The deadline clock starts when the inbox receives an inspection's first upload.** Only the inbox's clock counts, so a worker that was down for days still commits what arrived in time.
- **A crew can correct its manifest** by sending one with a higher `revision`, until the inspection is whole or its deadline passes. The order of arrival decides, however late the worker looks. Sending a manifest again asks what's lacking.
- **An unlisted piece is held,** in case a correction lists it. If none does, it's reported and left out. It doesn't stop the commit.
- **Stray files can be skipped by name.** With `--skip Thumbs.db`, an intact, in-time piece of exactly that name isn't fetched or staged. It waits in the inbox, and is reported and cleared at the commit or the discard. But if an inspection is whole and its manifest lists that piece, it's filed like any other.
- **A piece that the records service refuses,** as with a 413, waits in the inbox and is reported at each visit. The other pieces are staged and the crew hears what's lacking. A correction can drop it until the inspection is whole. After that, the commit waits until the service takes it.
- **Sending a piece again helps.** If an upload can't be fetched, a copy that came intact and in time stands in for it.
- **The worker keeps no state.** You can kill it at any moment, and run several at once.
- **A manifest that can't be fetched may be a correction,** so its inspection stays open, even past the deadline. A repeat that came while its manifest stood holds nothing up. But one that came after its manifest was replaced does, if no copy of it in the inbox can be fetched. Rule 7 in [NOTES.md](NOTES.md) gives that limit, and a rarer one that takes two workers.

## Running it
`stet build` writes tmp/main.

    export INBOX_URL=http://127.0.0.1:8080/inbox INBOX_TOKEN=your-token
    export RECORDS_URL=http://127.0.0.1:8080/records RECORDS_TOKEN=your-token
    tmp/main                                # polls until SIGTERM or Ctrl-C
    tmp/main --once --deadline 2h --jobs 8  # deals with what's waiting or due, and exits
    tmp/main --skip Thumbs.db --skip x.tmp  # leaves pieces with those names alone
    tmp/main --help                         # lists the options, such as timeouts and retries

It prints what it does, and reports failures on standard error.

    waiting for photo joint.jpg of elm
    holding photo joint-2.jpg of elm: the manifest doesn't list it
    accepted revision 2 of elm
    committed elm
    ignored photo Thumbs.db of elm: it's on the skip list
    discarded oak
    missing photo crack.jpg of oak
    ignored photo crack.jpg of oak: the inspection is already discarded
    batcher: left ash for later: asking the records service to stage photo root.jpg: the peer refused it: 413

When it's asked to stop, it starts on no more inspections, gives those under way 8 seconds (`--grace`), and exits with 0. A second signal cuts them off at once. Either can take about 7 seconds longer if nobody is reading standard error. With `--once` it exits with 1 if a call failed for good or a stop left work undone. That includes losing a race with another worker, but not a fetch that a copy stood in for. A bad option or setting gives 2.

### Limits of the output
- **The lines aren't a ledger.** After a lost reply or a kill, or with two workers, one may be missing or repeated. If every reply to a discard is lost, or its lines can't be written, no later run prints its `discarded` or `missing` lines. The records service has the truth.
- **Keep reading both streams.** A visit waits for its lines to be read, so unread output holds up the work, though not a stop. If nobody reads standard error, failure lines can fill it and halt all the work.
- **If a line can't be written,** as on a full disk, the visit fails and its uploads stay in the inbox. A closed pipe ends the worker with 141.

## What's proved
The numbers are those of the rules in [NOTES.md](NOTES.md). A *visit* is one turn of work on one inspection. The *standing* manifest is the one in force, and an inspection is *whole* once every piece listed there has arrived intact and in time. These hold for each visit, going by what the two services told it:
- **Reading a manifest (1).** One whose JSON is accepted is usable just when it meets the rules in SERVICES.md. It's read as exactly the revision and pieces that the crew gave, as long as their names are valid Unicode. Which ways of writing it are accepted is only tested, such as that a revision may be `2.00`, but not `2e0` or `"2"`.
- **Corrections (1, 8).** The visit starts from the record's manifest, and takes the uploads in order. An upload becomes the standing manifest just when it's an intact, in-time, usable manifest that's the first or has a higher revision. A copy of the standing one changes nothing. Any other intact, in-time manifest that the visit takes is fetched before it's passed over.
- **Order of arrival (7).** It stops taking uploads exactly when every piece of the manifest then standing is staged or has come, and judges by that manifest.
- **Storing (7, 8).** It stores only the standing manifest, and only if the record has none or a lower revision. That's done before anything is staged or committed.
- **Repeats (7).** Before it stores a manifest, every other intact, in-time manifest that it took has been fetched, or else cleared. All that it clears so early are copies of the record's manifest.
- **Capitals (3).** A declared or listed digest means the same whichever of its letters are capitals.
- **Copies (1).** It fetches only uploads that came intact and in time. Given an upload's copies, it gives up only once the fetch of each has failed. That it finds all of the copies, and tries the oldest first, is only tested.
- **Staging (1).** It stages only a piece that came intact and in time, with the bytes that its digest names, and if the inspection is whole, only a listed one.
- **Skipping (9).** It fetches or stages a header, codes or a photo whose name is on the skip list only if the inspection is whole and its manifest lists that piece. Such a piece can still fail the run and hold up the commit. All the other points here hold whatever is on the list.
- **Refusals (10).** If the inspection stays open, a refusal doesn't stop the staging or the reporting. Once those have begun, only another failure to fetch, stage or print does. Otherwise every intact, in-time piece ends up staged, skipped or refused. Which statuses are refusals, and what the lines say, is only tested.
- **Commits (1).** It asks to commit exactly the manifest's pieces, and only when every one has been staged.
- **Settling (2).** It settles the inspection at most once, retries aside, and only if it found the record open.
- **The deadline (3).** It opens a record only for this inspection. The deadline that it gives is the time of the first upload in the inbox's list, plus the time allowed.
- **Discards (3, 4).** It asks for a discard only when the record's deadline has passed and the inspection isn't whole. It doesn't first store a manifest, stage or clear anything, so a refusal of those can't hold the discard up.
- **Finishing (3, 4).** If it finds the record open and doesn't fail, it has committed the inspection if that was whole, and otherwise discarded it if its deadline had passed.
- **Clearing (5).** It clears only this inspection's uploads from the inbox, and only after reading its record. If the inspection stays open, it leaves exactly the skipped and refused uploads, and loses nothing that came intact and in time and may be needed. Each such piece is staged before it's cleared, listed or not, and a correction is cleared only once the record has a revision at least as high.
- **Late workers and stragglers (3, 4).** While the standing manifest and the record stay the same, more uploads or more time can't stop an inspection from being whole, and later uploads can't make an expired one whole.

Only a visit calls the services, apart from the three calls that look for work. Storing a manifest, staging, committing, discarding and clearing count as done only if the service answered 204. The body of each write holds just the deadline, manifest, bytes, pieces or upload ids that it was given. The running worker prints to standard output only by a call that a stop can interrupt.

**Checked on every call:** a download has to match its digest before it's used.

### Where the proofs stop
- **At one visit.** That nothing is committed twice, discarded after a commit or brought back by a straggler *across* retries, restarts and workers (2, 4) rests on the promises in SERVICES.md. So does the first upload in a list being the first that was ever sent. A visit takes whatever is staged to have come before the corrections that it finds. That this gives the same ending however visits are timed, cut short or overlapped (7), and that a replaced manifest never returns in a later one (8), is only tested.
- **At the calls.** No claim covers a call's path or method, the names of JSON fields, or the reading of a service's reply. SHA-256 and the libraries' own claims about JSON are taken as given.
- **At failure.** A worker whose every visit failed would meet the claims. That whole inspections do get committed, and expired ones discarded, is only tested. That a call gets all its `--attempts`, however many others have failed, is only tested too.

## What's only tested
- What the proofs stop at is tested against fakes that keep the services' promises, and that fail a test if a needed piece or manifest is cleared. The tests lose and delay calls, kill the worker at each call, and run two workers at once.
- Generated histories of two inspections are compared with a model. They have late, damaged, repeated and unlisted uploads, digests in capitals, other bytes under a listed name, unusable, rival and corrected manifests, failing services, kills, and a skip list that changes from run to run.
- Single runs are compared with another model while some calls always fail: fetching any of the uploads and their copies, storing a manifest or a correction, and staging the header. They have skip lists too.
- Generated repeats and corrections, some of which can't be fetched, have their visit cut short after each write, and have to end as if it hadn't been.
- Generated uploads to an inspection that has pieces refused are compared with the same uploads to one that has none. Staging is tried with every 4xx.
- Rule 6 is tested with up to 76 inspections that stall at every poll, ahead of sound ones and behind them.
- Finding work is tested with each of its calls refused, failing, stalled or garbled.
- The options, timeouts, stopping and the printed lines. A failure's line is checked for each call that a visit makes.
- test/run.py runs the built worker over real sockets, at size and through a kill. It then loses the reply to each kind of call, stalls each and lets it take effect late, cuts each read's reply short, and overstates each reply's size, once with a copy to stand in. It also sends all 999 revisions of a manifest, skips 1,000 stray files, has 1,000 photos refused, and stops the worker while its output is unread.
