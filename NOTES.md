# Notes

## Open questions
None.

## Rules that must always hold
1. An inspection is committed only when its standing manifest and every piece listed there have arrived intact and in time. It then holds those pieces and no others. A late or damaged copy never counts.
2. No inspection is committed twice, and a committed one is never discarded, whatever is repeated, lost or restarted.
3. An inspection that arrived whole and in time is never discarded, however its digests are capitalized, whichever calls fail, and however late the worker gets to it. None is discarded before its deadline.
4. Once an incomplete inspection has expired, nothing of it stays staged, and no straggler brings part of it back. A standing manifest that shows that a piece is missing is enough, whether or not it can be stored.
5. An intact, in-time upload that its inspection may still need never leaves the inbox until the records service has answered 204 for it, or shown that it has it. That includes a piece that a correction may yet list.
6. A slow or broken inspection takes up one of the `--jobs`, and never keeps another from its turn, even if it fails at every poll. The others wait only while every job is taken.
7. Whether an inspection is committed, and with which pieces, depends only on its deadline and on what reached the inbox, when and in what order. A late worker, a kill, a failed or delayed call or a second worker may put that off, but never changes it. Wherever a visit is cut short, later runs reach the ending that it would have led to, and a repeat that came while its manifest stood holds nothing up. A manifest that can't be fetched and may be a correction is never passed over.
   - **The limit:** a repeat that came after its manifest was replaced looks like a correction. If no copy of it in the inbox can be fetched, the inspection stays open, though a worker that looked later might still have had the original to read.
   - **With two workers,** an earlier repeat that can't be fetched can do the same. That takes one worker storing and clearing the original while the other, having read the record before that, stores the correction and is cut short.
8. A replaced manifest is never filed, and never comes back.
9. A skipped upload is never fetched or staged, so it never makes a run fail or holds up another upload. The one exception is a listed piece with a skipped name. It counts as arrived, and once the inspection is whole it's fetched, staged and filed like any other, so a failure to move it fails the run. Without `--skip`, nothing is skipped.
10. A refused piece never keeps the other pieces of an inspection that stays open from being staged, or its crew from hearing what's lacking.

## Other rules
- An upload that's received exactly at the deadline is late.
- Any first upload starts the clock, even a damaged or skipped one. Once a record is opened, neither later uploads nor another `--deadline` move its deadline.
- The first usable manifest stands until a usable one with a higher revision comes intact and in time, and replaces it entirely. Numbers may be skipped. The deadline doesn't move.
- An inspection becomes whole at the first upload after which every piece of the manifest then standing has arrived intact and in time. It's committed with that manifest, and a later correction changes nothing.
- While an inspection stays open, an intact, in-time piece that isn't skipped is staged even if it's unlisted, so nothing needs sending twice. Failing to fetch or stage an unlisted one ends the visit, unless it's a refusal. But an inspection that's whole or has expired is settled without trying.
- A piece is refused if the last try at staging it gets any 4xx but 408, 409 or 429. While its inspection stays open, its intact, in-time uploads stay in the inbox with no `holding` line, and the other uploads are dealt with as usual. It counts as arrived, and is tried again at each visit.
- Each refused piece gets its own `left ID for later` line, even if another call then fails. In a visit to a whole inspection, the first refusal ends the visit, as any other failure does.
- An upload is skipped if it's an intact, in-time header, codes or photo whose whole name is exactly one that `--skip` gave, its inspection was found open, and that piece isn't staged. Other bytes under a staged piece's name are skipped. The one exception is in rule 9, and that piece gets no `ignored` line.
- A skipped upload stays in the inbox with no line while its inspection is open, so that inspection is visited at every poll. At a commit or a discard, each skipped upload, even a repeat, is cleared, and its only line is `ignored KIND NAME of ID: it's on the skip list`. A listed one is never `waiting for` or `missing`.
- A name for `--skip` can't be empty. One that looks like an option is written as `--skip=-name`.
- A damaged or late upload, or a manifest that doesn't stand, is reported and then cleared from the inbox. It isn't kept anywhere.
- A manifest that was stored without a revision is revision 1, whatever its upload said, and a copy of it is just a repeat.
- A discarded inspection's id is used up. The crew has to send it again under a new one.
- A damaged piece or an unusable manifest may be sent again until the deadline.
- A piece with a listed name but other bytes counts as unlisted.
- A manifest is JSON in UTF-8, with or without a byte-order mark, so one in UTF-16 is unusable. Fields that SERVICES.md doesn't give it are skipped.
- In a piece's name, half a surrogate pair (as Python writes for a file name that isn't UTF-8) is read and filed as U+FFFD. So a manifest with two names that differ only there lists a name twice.
- A `--deadline` that ends after the year 9999 is sent in a form that isn't RFC 3339, which the records service may refuse.
- Only a manifest's contents are read. A header, codes and photos are passed on as bytes.
- When fetching an upload has failed for good, in any way, its other copies that came intact and in time are tried, oldest first. If one serves, that fetch isn't a failure. If none does, the oldest's failure is reported.
- A copy of a piece has the same kind, name and bytes. A copy of a manifest is an upload of the kind `manifest` with the same bytes, under any name. A different manifest never takes the place of an earlier one that can't be fetched.
- The worker never gives up on an inspection that may be whole. If no copy of a manifest can be fetched, or it's whole but a piece or the standing manifest can't be moved, it stays open past its deadline. It's reported and tried again at each poll, with no backing off.
- A manifest isn't fetched, and so holds nothing up, if it came after the inspection was whole or is a copy of the one that stood when it came.
- Before a visit stores a correction, it prints the `accepted` line, and reports and clears any repeats of the manifest that the record has. If they can't be cleared, the correction waits for the next visit. With no such repeats, nothing is printed or cleared until the writes are done.
- A visit that deals with intact, in-time uploads of the standing manifest, even repeats, first prints one `accepted revision N of ID`, if N is above 1. If the inspection stays open, it also prints `waiting for KIND NAME of ID` for each piece that's lacking. A correction that's replaced before the worker looks is only `ignored`.
- Skipped and refused uploads aside, each unlisted upload that's kept gets a `holding` line, even a repeat, unless there's no manifest yet. At a commit or a discard, each piece that the standing manifest doesn't list gets one `ignored` line, whether it's staged, in the inbox or both. `missing` lines go by that manifest too.
- Any other intact, in-time manifest is `ignored`. The reason is `the inspection is already committed` if it came after the inspection was whole, or else `it isn't a usable manifest` if that's so, or else `the inspection has another manifest`.
- A call that's lost, times out or gets 408, 429, 500, 502, 503 or 504 has all its `--attempts`, however many other calls have failed. It stops sooner only if the service says not to retry, or its `Retry-After`s add up to more than all the attempts could take.
- Where SERVICES.md gives 204, any other 2xx is a failed call. It isn't tried again until the next visit.
- A stalled call holds its job for `--attempts` times `--timeout`, which is about two minutes by default, and each copy that stalls adds that much again. So as many stalled inspections as there are jobs delay the others by that long at each turn.
- If a page of a list of work can't be had, the pages before it are worked through once that call has given up. The other list isn't held up.
- Each job holds one piece in memory, and `--timeout` covers the whole transfer of a piece, so a slow link needs a longer one.
- A `left ID for later` line for a failed call names `the inbox` or `the records service`, and then the reason. If the call was fetching or staging a piece, it names the piece as an `ignored` line does. If it was fetching or storing a manifest, it has the word `manifest`. It's always one line.
- One worker is meant to run. A second is safe, but doesn't share the work.
- The printed lines aren't a ledger. After a lost reply or a kill, or with two workers, one may be missing or repeated. The records service has the truth.
- The record doesn't say when a piece or a manifest came. So if a visit to a whole inspection is cut short, the next may give `the inspection is already committed` as the reason for a manifest that came just before it was whole.
- A visit waits for its lines to be read, so unread output holds up the work, but not a stop. If a line can't be written, as on a full disk, the visit fails and its uploads stay in the inbox. A closed pipe ends the worker with 141.
