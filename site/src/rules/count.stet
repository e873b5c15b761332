// One race's count, and how decisive it is.
import ./batch { Batch, Report, Ruling }
import ./certainty { could_remain, is_beyond_reach, is_in_doubt, undoubted_lead_is_safe, votes_in }
import ./votes { Ballots, Party, Share, Votes, share_to_catch_up, whole }

// A lead is large once the trailing candidate needs 58% of what could remain.
pub const large_need = 580

// It's likely to hold if that's also 6 points more than they're expected to get.
const safe_cushion = 60

pub table Outlook | label: Str {
  no_votes        | "No votes yet"
  open            | "Too soon"
  tied            | "Tied"
  shaky           | "Shaky lead"
  likely          | "Likely"
  certain         | "Certain"
}

pub data Count { batches: List<Batch> }

pub fn Count.votes(self) -> Votes {
  claim result.harbor == @batches.sum(batch => votes_in(batch, :harbor))
  claim result.upland == @batches.sum(batch => votes_in(batch, :upland))

  Votes {
    harbor: @batches.sum(batch => batch.counted().harbor),
    upland: @batches.sum(batch => batch.counted().upland),
  }
}

pub fn Count.lead(self, party: Party) -> Int { @votes().lead(party) }

pub fn Count.leader(self) -> Party? { @votes().leader() }

pub fn Count.most_out(self) -> Ballots {
  claim result == @batches.sum(could_remain)

  @batches.sum(batch => batch.most_out())
}

pub fn Count.has_suspicious(self) -> Bool {
  claim result == (any batch in @batches { is_in_doubt(batch) })

  @batches.any(batch => batch.is_suspicious())
}

pub fn Count.reports_set_aside(self) -> Int { @batches.count(batch => batch.is_set_aside()) }

pub fn Count.has_report_due(self) -> Bool { @batches.any(batch => batch.has_report_due()) }

// Every ballot is counted, and no clerk has a report to check.
pub fn Count.is_final(self) -> Bool { @most_out() == 0 and not @has_suspicious() }

// This is the `earlier` count once the report has come, with no other batch touched.
pub spec fn Count.has_taken(self, earlier: Count, batch: Size, report: Report) -> Bool {
  @batches.size == earlier.batches.size and every id, was in earlier.batches {
    @batches[id] == if id == batch { was.after(report) } else { was }
  }
}

// Returns false, and changes nothing, if the batch already has this report or a later one.
pub fn Count.receive(edit self, batch: Size, report: Report) -> Bool {
  require batch < @batches.size

  // The earlier report's votes come out of the totals as the new one's go in.
  spec earlier = (old @batches)[batch].counted()
  claim if result {
    @votes().harbor == old @votes().harbor - earlier.harbor + report.votes.harbor
  }

  claim if result {
    @votes().upland == old @votes().upland - earlier.upland + report.votes.upland
  }

  claim if not result { self == old self }
  claim @has_taken(old self, batch, report)

  @batches[batch].receive(report)
}

pub fn Count.rule(edit self, batch: Size, ruling: Ruling) {
  require batch < @batches.size

  @batches[batch].rule(ruling)
}

// Returns the count as it would be if every suspicious report that awaits a ruling were set aside.
pub fn Count.without_awaiting_ruling(self) -> Count {
  Count { batches: @batches.map(batch => batch.without_awaiting_ruling()) }
}

// Returns the share of what could remain that the party needs to draw level, if any would do.
pub fn Count.needed_share(self, party: Party) -> Share? {
  claim (result is none) == (@lead(party.rival()) > @most_out())

  share_to_catch_up(-@lead(party), @most_out())
}

// Returns the party's likely share of what could remain. That's how those batches usually vote,
// moved by tonight's swing. It's none if nothing remains.
pub fn Count.expected_share(self, party: Party) -> Share? {
  out = @most_out()
  if out == 0 { return none }
  usual = @batches.sum(batch => batch.most_out() * batch.usual) / out
  harbor = (usual + @swing()).clamp(0, whole)
  if party == :harbor { harbor } else { whole - harbor }
}

// Returns how much better than usual Harbor is doing, in the reports that aren't suspicious.
fn Count.swing(self) -> Int {
  trusted = @batches.filter(batch => not batch.is_suspicious())
  total = trusted.sum(batch => batch.counted().total())
  if total == 0 { return 0 }
  trusted.sum(batch => batch.counted().harbor * whole - batch.counted().total() * batch.usual)
    / total
}

pub fn Count.is_certain_for(self, party: Party) -> Bool {
  claim result == is_beyond_reach(@batches, party)

  @lead(party) > @most_out() and @batches.sum(batch => batch.worst_lead(party)) > 0
}

// The lead exceeds what could remain, but a suspicious report could still undo it.
pub fn Count.rests_on_doubt(self) -> Bool {
  spec is_certain = any party: Party { is_beyond_reach(@batches, party) }
  claim result == (@lead(:harbor).abs() > @most_out() and not is_certain)
  claim if result { @has_suspicious() }

  proof if every batch in @batches { not is_in_doubt(batch) } {
    undoubted_lead_is_safe(@batches, :harbor)
    undoubted_lead_is_safe(@batches, :upland)  // Either party may be the one that leads.
  }

  leader = @leader() else return false
  @lead(leader) > @most_out() and not @is_certain_for(leader)
}

// The party is likely or certain by the figures alone. Taken at face value, it has a large lead
// that what's out isn't expected to threaten.
pub fn Count.favors(self, party: Party) -> Bool {
  if @lead(party) <= 0 { return false }
  needed = @needed_share(party.rival()) else return true
  expected = @expected_share(party.rival()) else panic("a lead can't be caught with no ballots out")
  needed >= large_need and needed - expected >= safe_cushion
}

pub fn Count.outlook(self) -> Outlook {
  claim (result == :certain) == (any party: Party { is_beyond_reach(@batches, party) })
  claim if result == :likely { not @has_suspicious() }

  if @is_final() and @leader() is none { return :tied }
  if @votes().total() == 0 { return :no_votes }
  leader = @leader() else return :open
  if @is_certain_for(leader) { return :certain }
  if @needed_share(leader.rival()) is some(needed) and needed < large_need { return :open }
  if @favors(leader) and not @has_suspicious() { :likely } else { :shaky }
}

// The harm to rule out: however each batch ends, a candidate who was certain has won.
pub proof fn certain_is_never_overturned(count: Count, party: Party, endings: [Votes]) {
  require count.is_certain_for(party)
  require endings.size == count.batches.size
  require every i in 0..endings.size { count.batches[i].could_end_as(endings[i]) }
  claim endings.sum(ending => ending.lead(party)) > 0

  no_ending_is_worse(count.batches, party, endings)
}

proof fn no_ending_is_worse(batches: [Batch], party: Party, endings: [Votes]) {
  require endings.size == batches.size
  require every i in 0..endings.size { batches[i].could_end_as(endings[i]) }
  claim batches.sum(batch => batch.worst_lead(party)) <= endings.sum(ending => ending.lead(party))

  if batches.size > 0 { no_ending_is_worse(batches[1..], party, endings[1..]) }
}
