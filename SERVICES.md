# The two services
The worker keeps nothing of its own. What has arrived is in the inbox, and what has been staged or settled is in the records service. This page is what it needs from each.

Every call has the service's token, as `Authorization: Bearer …`. Bodies are JSON, apart from a piece's bytes. Times are RFC 3339, and a digest is a SHA-256 in lower-case hex. But one that a crew wrote, as `declared_sha256` or in an uploaded manifest, means the same in capitals or a mix. Kinds, names and inspection ids have to match exactly. **Any call may be repeated, or take effect after the worker has given up on it.**

A *piece* is named by all three of these. Its kind is `header`, `codes`, `photo` or `manifest`.

    {"kind": "photo", "name": "joint-4.jpg", "sha256": "9f86…"}

A *page* lists inspection ids in rising byte order, beginning after the query's `after`, which is empty at first. It's at most 16 MB.

    {"inspections": ["elm-st", "oak-ave"], "has_more": false}

## The inbox
| Call | Answer |
|-|-|
| `GET /clock` | `{"now": TIME}` |
| `GET /inspections?after=ID` | A page of the inspections that have uploads waiting |
| `GET /inspections/ID/uploads` | `{"as_of": TIME, "uploads": [UPLOAD, …]}`, in order of arrival. The list may be empty |
| `GET /uploads/UPLOAD_ID` | The bytes, or 404 once the upload is cleared |
| `POST /uploads/clear` with `{"uploads": [UPLOAD_ID, …]}` | 204. It removes those that are still there |

    {"id": "u17", "piece": PIECE, "declared_sha256": "9f86…", "received_at": "2027-03-01T09:00:00Z"}

The piece's `sha256` is of the bytes that the inbox holds, and `declared_sha256` is what the crew said it was sending. The upload is *damaged* if they're different digests.

The inbox promises that:
- Each upload gets a new id, even a repeat, and never changes.
- Its clock never runs backward, and a list has every uncleared upload that was received before its `as_of`.
- It accepts only the four kinds, and only inspection ids made of ASCII letters, digits, `-` and `_`.

### A manifest
A crew uploads this as a piece of the kind `manifest`. It's usable if it names the inspection that it was uploaded to, and lists exactly one header, no manifest, and no kind and name twice. Its `revision` has to be a whole number from 1 to 999, or else absent or null, which mean 1. It may have any number of zeros after a point, so `2.00` is read as 2. Any other digit there, or an exponent, as in `1e2`, makes the manifest unusable.

    {"inspection": "elm-st", "revision": 2, "pieces": [PIECE, …]}

It's JSON in UTF-8, with or without a byte-order mark, so one in UTF-16 is unusable. So is one that gives one of its own fields twice, even with the same value, or that has `NaN` anywhere. Fields that aren't shown here are skipped, and may be repeated.

In a piece's name, half a surrogate pair (as Python writes for a file name that isn't UTF-8) is read and filed as U+FFFD. So a manifest with two names that differ only there lists a name twice.

## The records service
An inspection's *record* is one of these. `manifest` is left out until there is one. Its `revision` is 1 if it's absent.

    {"state": "open", "deadline": TIME, "manifest": {"sha256": "…", "revision": 2, "pieces": [PIECE, …]}, "staged": [PIECE, …]}
    {"state": "committed"}
    {"state": "discarded"}

| Call | Answer |
|-|-|
| `GET /inspections?due_by=TIME&after=ID` | A page of the open inspections whose deadline is at or before that time |
| `GET /inspections/ID` | The record, or 404 |
| `PUT /inspections/ID` with `{"deadline": TIME}` | The record. It opens one if there's none, and otherwise changes nothing |
| `PUT /inspections/ID/manifest` with `{"sha256": "…", "revision": 2, "pieces": […]}` | 204. A higher revision replaces the manifest, and leaves staged pieces alone. It's 409 if the record isn't open, or has any other different manifest |
| `PUT /inspections/ID/pieces/KIND/SHA256?name=NAME` with the bytes | 204, once the piece is staged. A repeat changes nothing, so `staged` lists each piece once. It's 409 if the record isn't open, and 422 if the bytes have another digest |
| `POST /inspections/ID/commit` with `{"pieces": […]}` | 204, once those pieces are filed and the other staged ones are removed. A repeat gets 204 and changes nothing. It's 409 if the record is discarded |
| `POST /inspections/ID/discard` | 204, once the manifest and all that's staged are removed. A repeat gets 204. It's 409 if the record is committed |

The records service promises that:
- Each call is atomic, and is durable and visible to later calls by the time it's answered.
- A record that's committed or discarded stays so forever. That's what stops a call that was held up on the network from staging a photo after the discard.
- Two pieces with the same name and different digests are staged side by side, so a wrong one can't replace the right one.
