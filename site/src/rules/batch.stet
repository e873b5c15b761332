// A batch is one district's ballots of one type. Its clerk reports a running total for it, so a
// batch holds just one report, and has nowhere to add a second.
import json { Json }
import ./certainty { could_remain, is_in_doubt, safe_lead, votes_in }
import ./votes { Ballots, Party, Share, Votes }

// A report is suspicious if it's 18 points or more from how its batch usually votes.
const suspicious_swing = 180

pub table BallotType | label: Str {
  early              | "Early"
  in_person          | "Polling day"
  mail               | "Mail"
}

// Every stage but `partial` covers the whole batch. The last two mean that the clerk has gone back
// and checked an earlier report.
pub table Stage | label: Str {
  partial       | "Partial"
  complete      | "Complete"
  corrected     | "Corrected"
  confirmed     | "Confirmed"
}

// A later report for the same batch has a higher `revision`.
pub data Report { revision: Int, stage: Stage, votes: Votes }

// What the editor has decided about the batch's current report.
pub type Ruling = undecided | kept | set_aside
pub Ruling is Json

pub type Suspicion = too_many_votes | odd_swing

// `issued` is how many ballots were handed out, which is the most that the batch can truly hold.
// `usual` is Harbor's share of it at past elections.
pub type Batch {
  pub readonly district: Text,
  pub readonly ballot_type: BallotType,
  pub readonly issued: Ballots,
  pub readonly usual: Share,
  pub readonly report: Report? = none,
  pub readonly ruling: Ruling = :undecided,
}

pub fn Batch.new(district: Str, ballot_type: BallotType, issued: Ballots, usual: Share) -> Batch {
  Batch { district, ballot_type, issued, usual }
}

// Rule 2 of README.md, for claims. A first or newer report takes the place of the one that's held,
// and no ruling carries over to it. Any other changes nothing.
pub spec fn Batch.after(self, report: Report) -> Batch {
  if @report is some(held) and report.revision <= held.revision { return self }
  Batch { ..self, report, ruling: :undecided }
}

// Takes the report in place of the earlier one. Returns false, and changes nothing, if it's a
// repeat or has been overtaken.
pub fn Batch.receive(edit self, report: Report) -> Bool {
  claim if old @report is some(held) { result == (held.revision < report.revision) } else { result }
  claim if result { @counted() == report.votes }
  claim if result { self == Batch { ..old self, report, ruling: :undecided } }
  claim if not result { self == old self }

  if @report is some(held) and held.revision >= report.revision { return false }
  @report = report
  @ruling = :undecided
  true
}

pub spec fn Batch.ruled(self, ruling: Ruling) -> Batch { Batch { ..self, ruling } }

pub fn Batch.rule(edit self, ruling: Ruling) { @ruling = ruling }

pub fn Batch.is_set_aside(self) -> Bool { @ruling == :set_aside }

fn Batch.standing_report(self) -> Report? {
  if @is_set_aside() { none } else { @report }
}

pub fn Batch.counted(self) -> Votes {
  claim if @is_set_aside() { result.total() == 0 }
  claim result.harbor == votes_in(self, :harbor) and result.upland == votes_in(self, :upland)

  @standing_report()?.votes else Votes {}
}

// Returns the most ballots that could remain to be counted.
pub fn Batch.most_out(self) -> Ballots {
  claim if @is_set_aside() or @report is none { result == @issued }
  claim result == could_remain(self)

  report = @standing_report() else return @issued
  if report.stage == :partial { max(0, @issued - report.votes.total()) } else { 0 }
}

pub fn Batch.suspicion(self) -> Suspicion? {
  report = try @report
  if report.votes.total() > @issued { return Suspicion.too_many_votes }
  if report.stage is :corrected | :confirmed { return none }
  share = try report.votes.share(:harbor)
  if (share - @usual).abs() >= suspicious_swing { Suspicion.odd_swing } else { none }
}

pub fn Batch.is_suspicious(self) -> Bool {
  claim result == is_in_doubt(self)

  @suspicion() is not none
}

pub fn Batch.has_report_due(self) -> Bool {
  report = @report else return true
  report.stage == :partial or @is_suspicious()
}

pub fn Batch.awaits_ruling(self) -> Bool { @is_suspicious() and @ruling == :undecided }

pub fn Batch.without_awaiting_ruling(self) -> Batch {
  if @awaits_ruling() { Batch { ..self, ruling: :set_aside } } else { self }
}

// Returns the party's lead in this batch if everything in doubt goes against it. A suspicious
// report stays in doubt until its clerk answers, even if the editor keeps it in the count.
pub fn Batch.worst_lead(self, party: Party) -> Int {
  claim result == safe_lead(self, party)
  claim every ending: Votes {
    if @could_end_as(ending) { result <= ending.lead(party) }
  }

  if @is_suspicious() { -@issued } else { @counted().lead(party) - @most_out() }
}

// All that's taken on trust: a batch ends with no more votes than ballots, and a report that isn't
// suspicious is right as far as it goes.
pub spec fn Batch.could_end_as(self, ending: Votes) -> Bool {
  if ending.harbor + ending.upland > @issued { return false }
  report = @report else return true
  if @is_suspicious() { return true }
  if report.stage != :partial { return ending == report.votes }
  ending.harbor >= report.votes.harbor and ending.upland >= report.votes.upland
}
