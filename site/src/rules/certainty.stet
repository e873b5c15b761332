// Rule 1 of README.md, for claims. It's worked out from the reports themselves and shares nothing
// with the code that it judges, so don't merge the two.
import ./batch { Batch }
import ./votes { Party }

pub spec fn votes_in(batch: Batch, party: Party) -> Int {
  report = batch.report else return 0
  if batch.ruling == :set_aside { return 0 }
  if party == :harbor { report.votes.harbor } else { report.votes.upland }
}

pub spec fn could_remain(batch: Batch) -> Int {
  report = batch.report else return batch.issued
  if batch.ruling == :set_aside { return batch.issued }
  uncounted = batch.issued - report.votes.harbor - report.votes.upland
  if report.stage == :partial and uncounted > 0 { uncounted } else { 0 }
}

// No ruling of the editor's puts a report in doubt, or out of it.
pub spec fn is_in_doubt(batch: Batch) -> Bool {
  report = batch.report else return false
  total = report.votes.harbor + report.votes.upland
  if total > batch.issued { return true }
  if total == 0 or report.stage is :corrected | :confirmed { return false }
  swing = (report.votes.harbor * 1000 + total / 2) / total - batch.usual
  swing <= -180 or 180 <= swing
}

// The party's lead in the batch if all that could remain, or all of it if it's in doubt, is lost.
pub spec fn safe_lead(batch: Batch, party: Party) -> Int {
  if is_in_doubt(batch) { return -batch.issued }
  harbor_lead = votes_in(batch, :harbor) - votes_in(batch, :upland)
  (if party == :harbor { harbor_lead } else { -harbor_lead }) - could_remain(batch)
}

pub spec fn lead_in(batches: [Batch], party: Party) -> Int {
  harbor = batches.sum(batch => votes_in(batch, :harbor))
  upland = batches.sum(batch => votes_in(batch, :upland))
  if party == :harbor { harbor - upland } else { upland - harbor }
}

// Whatever says "certain" is claimed to agree with this.
pub spec fn is_beyond_reach(batches: [Batch], party: Party) -> Bool {
  lead_in(batches, party) > batches.sum(could_remain)
    and batches.sum(batch => safe_lead(batch, party)) > 0
}

// With nothing in doubt, a lead that exceeds what could remain is all that it takes.
pub proof fn undoubted_lead_is_safe(batches: [Batch], party: Party) {
  require every batch in batches { not is_in_doubt(batch) }
  claim batches.sum(batch => safe_lead(batch, party))
    == lead_in(batches, party) - batches.sum(could_remain)

  if batches.size > 0 { undoubted_lead_is_safe(batches[1..], party) }
}
