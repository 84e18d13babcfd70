# batcher

A worker that gathers the separately uploaded pieces of pipe inspections. It fetches them from an upload inbox and stages them in the city's records service. It commits an inspection once its manifest and every listed piece have arrived intact, and discards it if its deadline passes first. [SERVICES.md](SERVICES.md) describes both services.

- **The deadline clock starts when the inbox receives an inspection's first upload.** Only the inbox's clock counts, so a worker that was down for days still commits what arrived in time.
- **An unlisted piece is reported and left out.** It doesn't stop the commit.
- **The worker keeps no state.** You can kill it at any moment, and run several at once.

## Running it
`stet build` writes tmp/main.

    export INBOX_URL=http://127.0.0.1:8080/inbox INBOX_TOKEN=your-token
    export RECORDS_URL=http://127.0.0.1:8080/records RECORDS_TOKEN=your-token
    tmp/main                                # polls until SIGTERM or Ctrl-C
    tmp/main --once --deadline 2h --jobs 8  # deals with what's waiting or due, and exits
    tmp/main --help                         # lists the options, such as timeouts and retries

It prints what it does, and reports failures on standard error.

    committed elm
    discarded oak
    missing photo crack.jpg of oak
    ignored photo crack.jpg of oak: the inspection is already discarded

When it's asked to stop, it starts on no more inspections, gives those under way 8 seconds (`--grace`), and exits with 0. A second signal cuts them off at once. With `--once` it exits with 1 if a failure or a stop left work undone. A bad option or setting gives 2.

## What's proved
These hold for each visit that the worker makes to an inspection, going by what the two services told it:
- It asks for a commit only when there's a manifest and every piece listed there has been staged.
- It asks for a discard only when the deadline has passed and it has no manifest, or a listed piece hasn't arrived intact and in time.
- It settles the inspection at most once, retries aside, and only if it found the record open.
- It clears an open inspection's uploads only after it has committed a whole one, discarded an expired one, or staged every piece that an unfinished one may need. Choosing the manifest and storing it are only tested.
- Given its manifest, more uploads or more time can't make a complete inspection count as incomplete, and later uploads can't make an expired one count as complete.

**Checked on every call:** a download has to match its digest before it's used.

## What's only tested
That nothing is committed twice, discarded after a commit or brought back by a straggler *across* retries, restarts and workers rests on the promises in SERVICES.md. It's tested against fakes that keep them, with lost and late calls, kills, two workers at once, and generated histories that are compared with a model. The requests themselves, working out the deadline, finding work, timeouts, stopping and the printed lines are only tested too. test/run.py runs the built worker over real sockets.
