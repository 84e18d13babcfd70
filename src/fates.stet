// Decides what a visit does with each upload of an open inspection. Staging, printing and clearing
// all go by `Plan.fate`, and make no such decision of their own.
import ./manifests { Review }
import ./pieces { Manifest, Piece }
import ./rules { Objection, Upload, Verdict, Waiting }

// Every upload that isn't `kept` is cleared from the inbox by the end of the visit.
pub type Fate =
  | needed              // its piece is staged, if it isn't yet, and it gets no line
  | held                // the same, but it's unlisted, so it gets a `holding` line
  | kept                // it's skipped or refused, and waits with no line in case a commit needs it
  | left_out            // it's unlisted at the end, and shares one `ignored` line with its copies
  | ignored(Objection)  // it gets an `ignored` line of its own
  | stale_repeat        // it's reported and cleared before the correction is stored
  | spent               // there's nothing more to do or say about it

// All that an upload's fate depends on. `refused` grows as the visit stages.
pub type Plan {
  pub readonly review: Review,
  pub readonly verdict: Verdict,
  pub readonly skip_list: read Set<Text>,
  pub readonly refused: Set<Piece>,
}
  claim if @verdict is :complete(manifest) { @review.draft.manifest == manifest }

pub fn Plan.new(take review: Review, waiting: Waiting, skip_list: Set<Text>) -> Plan {
  from skip_list

  verdict = review.draft.verdict(waiting)
  Plan { review, verdict, skip_list, refused: Set() }
}

pub fn Plan.note_refusal(edit self, piece: Piece) { @refused.add(piece) }

// An expired inspection's correction is never stored, so its repeats go with the other uploads.
pub fn Plan.clears_stale_repeats(self) -> Bool {
  not @review.stale_repeats.is_empty() and @verdict is not :expired
}

pub fn Plan.fate(self, upload: Upload) -> Fate {
  // Rules 1 and 5: just what the inspection may need is staged.
  claim (result is :needed | :held) == @calls_for(upload)

  // Rules 9 and 10: a skipped or refused upload waits just as long as the inspection stays open.
  claim (result is :kept)
    == (@verdict is :incomplete and rules.is_kept(@review.draft, upload, @skip_list, @refused))
  claim (result is :ignored(:skipped))
    == (rules.is_stray(@review.draft, upload, @skip_list) and match @verdict {
      :incomplete => false
      :complete(_) => not rules.belongs(@review.draft, upload)
      :expired => true
    })

  if upload.flaw(@review.draft.deadline) is some(flaw) { return :ignored(flaw) }
  if upload.piece.kind is :manifest { @manifest_fate(upload) } else { @piece_fate(upload.piece) }
}

fn Plan.manifest_fate(self, upload: Upload) -> Fate {
  sha256 = upload.piece.sha256
  if @review.draft.manifest?.sha256 == sha256 { return :spent }
  if @clears_stale_repeats() and @review.stale_repeats.has(upload) { return :stale_repeat }
  if @review.after_whole.has(upload.id) { return :ignored(:already_committed) }
  :ignored(if @review.unusable.has(sha256) { :unusable_manifest } else { :other_manifest })
}

// While there's no manifest, no piece is called unlisted. A whole inspection can't be committed
// without a listed piece, and mustn't be discarded, so that piece is needed whatever it's called.
fn Plan.piece_fate(self, piece: Piece) -> Fate {
  draft = @review.draft
  is_stray = @skip_list.has(piece.name) and not draft.staged.has(piece)
  match @verdict {
    :incomplete if is_stray or @refused.has(piece) => :kept
    :incomplete => if draft.leaves_out(piece) { :held } else { :needed }
    :complete(_) if not draft.leaves_out(piece) => :needed
    :complete(_) | :expired if is_stray => :ignored(:skipped)
    :complete(_) => :left_out
    :expired => if draft.leaves_out(piece) { :left_out } else { :spent }
  }
}

// Returns the uploads whose pieces have yet to be staged.
pub fn Plan.to_stage(self, uploads: [Upload]) -> List<Upload> {
  claim result == uploads.filter(upload => {
    @calls_for(upload) and not @review.draft.staged.has(upload.piece)
  })

  uploads.filter(upload => {
    not @review.draft.staged.has(upload.piece) and @fate(upload) is :needed | :held
  })
}

// Returns the pieces that a commit or a discard leaves out, whether staged or in the inbox.
pub fn Plan.left_out(self, manifest: Manifest, uploads: [Upload]) -> Set<Piece> {
  var unlisted = @review.draft.staged.difference(manifest.pieces)
  for upload in uploads {
    if @fate(upload) is :left_out { unlisted.add(upload.piece) }
  }

  unlisted
}

// ## Terms for claims

// This upload's piece has to be staged before it's cleared. While the inspection stays open, a
// correction may yet list any piece.
pub spec fn Plan.calls_for(self, upload: Upload) -> Bool {
  match @verdict {
    :incomplete => rules.may_be_piece(upload, @review.draft.deadline)
      and not rules.is_kept(@review.draft, upload, @skip_list, @refused)
    :complete(_) => rules.belongs(@review.draft, upload)
    :expired => false
  }
}
