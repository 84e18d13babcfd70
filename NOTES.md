# Notes

## Open questions
None.

## Rules that must always hold
1. An inspection is committed only when its standing manifest and every piece listed there have arrived intact and in time. It then holds those pieces and no others. A late or damaged copy never counts.
2. No inspection is committed twice, and a committed one is never discarded, whatever is repeated, lost or restarted.
3. An inspection that arrived whole and in time is never discarded, however its digests are capitalized, whichever calls fail, and however late the worker gets to it. None is discarded before its deadline.
4. Once an incomplete inspection has expired, nothing of it stays staged, and no straggler brings part of it back. A standing manifest that shows that a piece is missing is enough, whether or not it can be stored.
5. An intact, in-time upload that its inspection may still need never leaves the inbox until the records service has answered 204 for it, or shown that it has it. That includes a piece that a correction may yet list.
6. A slow or broken inspection takes up one of the `--jobs`, and never keeps another from its turn, even if it fails at every poll. The others wait only while every job is taken.
7. Whether an inspection is committed, and with which pieces, depends only on its deadline and on what reached the inbox, when and in what order. A late worker, a kill, a failed or delayed call or a second worker may put that off, but never changes it. Wherever a visit is cut short, later runs reach the ending that it would have led to, and a repeat that came while its manifest stood holds nothing up. A manifest that can't be fetched and may be a correction is never passed over.
   - **The limit:** a repeat that came after its manifest was replaced looks like a correction. If no copy of it in the inbox can be fetched, the inspection stays open, though a worker that looked later might still have had the original to read.
   - **With two workers,** an earlier repeat that can't be fetched can do the same. That takes one worker storing and clearing the original while the other, having read the record before that, stores the correction and is cut short.
8. A replaced manifest is never filed, and never comes back.
9. A skipped upload is never fetched or staged, so it never makes a run fail or holds up another upload. The one exception is a listed piece with a skipped name. It counts as arrived, and once the inspection is whole it's fetched, staged and filed like any other, so a failure to move it fails the run. Without `--skip`, nothing is skipped.
10. A refused piece never keeps the other pieces of an inspection that stays open from being staged, or its crew from hearing what's lacking.

## Other rules
README.md has the main ones, and defines the terms. SERVICES.md says which manifests are usable.

### Deadlines
- Any first upload starts the clock, even a damaged or skipped one. Once a record is opened, no later upload, correction or `--deadline` moves its deadline.
- An upload that's received exactly at the deadline is late.
- A discarded inspection's id is used up. The crew has to send it again under a new one.
- A `--deadline` that ends after the year 9999 is sent in a form that isn't RFC 3339, which the records service may refuse.

### Manifests
- The first usable manifest stands until a usable one with a higher revision comes intact and in time, and replaces it entirely. Numbers may be skipped. A correction that comes after the upload that made the inspection whole changes nothing.
- A manifest that was stored without a revision is revision 1, whatever its upload said, and a copy of it is just a repeat.
- A manifest isn't fetched, and so holds nothing up, if it came after the inspection was whole or is a copy of the one that stood when it came.
- Before a visit stores a correction, it reports and clears any repeats of the manifest that the record has, which are called *stale repeats*. If they can't be cleared, the correction waits for the next visit.

### Pieces
- A header, codes and photos are passed on as bytes, without being read. A piece with a listed name but other bytes is unlisted.
- While an inspection stays open, each intact, in-time piece that isn't skipped is staged, so nothing needs sending twice. Failing to fetch or stage even an unlisted one ends the visit, unless it's a refusal. An inspection that's whole or has expired is settled without trying its unlisted pieces.
- A damaged or late upload, or a manifest that doesn't stand, is reported and cleared, and isn't kept anywhere. A damaged piece or an unusable manifest may be sent again until the deadline.

### Skipping
- An upload is skipped if it's an intact, in-time header, codes or photo whose whole name is exactly one that `--skip` gave, its inspection was found open, and that piece isn't staged. So other bytes under a staged piece's name are skipped. Rule 9 has the one exception.
- A skipped upload stays in the inbox while its inspection is open, so that inspection is visited at every poll. It's cleared at the commit or the discard.
- A name for `--skip` can't be empty. One that looks like an option is written as `--skip=-name`.

### Refusals
- A piece is refused if the last try at staging it gets any 4xx but 408, 409 or 429. It counts as arrived.
- While its inspection stays open, its intact, in-time uploads stay in the inbox, and it's tried again at each visit. In a visit to a whole inspection, the first refusal ends the visit.

### Failed calls
- A call that's lost, times out or gets 408, 429, 500, 502, 503 or 504 has all its `--attempts`, however many other calls have failed. It stops sooner only if the service says not to retry, or its `Retry-After`s add up to more than all the attempts could take.
- Where SERVICES.md gives 204, any other 2xx is a failed call. It isn't tried again until the next visit.
- When fetching an upload has failed for good, in any way, its other intact, in-time copies are tried, oldest first. If none serves, the oldest's failure is reported. A copy of a piece has the same kind, name and bytes, and a copy of a manifest has the same kind and bytes, under any name.
- The worker never gives up on an inspection that may be whole. If no copy of a manifest can be fetched, or it's whole but a piece or the standing manifest can't be moved, it stays open past its deadline. It's reported and tried again at each poll, with no backing off.
- If a page of a list of work can't be had, the pages before it are worked through once that call has given up. The other list isn't held up.

### Jobs and workers
- Each job holds one piece in memory, and `--timeout` covers the whole transfer of a piece, so a slow link needs a longer one.
- A stalled call holds its job for `--attempts` times `--timeout`, which is about two minutes by default, and each copy that stalls adds that much again. So as many stalled inspections as there are jobs delay the others by that long at each turn.
- One worker is meant to run. A second is safe, but doesn't share the work.

### Printed lines
- **When.** A visit prints to standard output once it has stored, staged and settled what it's going to, and before it clears the inbox. The exception is a visit that clears stale repeats, which prints its `accepted` line and their `ignored` lines before it clears them.
- **`accepted` and `waiting for`.** A visit that deals with intact, in-time uploads of the standing manifest, even repeats, first prints one `accepted revision N of ID`, if N is above 1. If the inspection stays open, it also prints `waiting for KIND NAME of ID` for each piece that's lacking.
- **`missing`.** At a discard, these lines go by the standing manifest. A listed piece that's skipped or refused has arrived, so it's never `waiting for` or `missing`.
- **Unlisted pieces.** While the inspection stays open and has a manifest, each unlisted upload gets a `holding` line, even a repeat, unless it's skipped or refused. At a commit or a discard, each unlisted piece gets one `ignored` line, whether it's staged, in the inbox or both.
- **Skipped uploads.** Each one, even a repeat, has just one line, at the commit or the discard: `ignored KIND NAME of ID: it's on the skip list`. A piece that's filed under rule 9 has none.
- **Other manifests.** An intact, in-time manifest that doesn't stand is `ignored`, even a correction that was replaced before the worker looked. The reason is `the inspection is already committed` if it came after the inspection was whole, or else `it isn't a usable manifest` if that's so, or else `the inspection has another manifest`. The record doesn't say when things came, so after a visit to a whole inspection is cut short, one that came just before it was whole may get the first reason too.
- **`left ID for later`.** This is always one line. For a failed call it names `the inbox` or `the records service`, and then the reason. If the call was fetching or staging a piece, it names the piece as an `ignored` line does, and if it was fetching or storing a manifest, it has the word `manifest`. Each refused piece gets its own, even if another call then fails.
