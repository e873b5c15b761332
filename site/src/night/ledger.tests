// A slow, plain model of a night's counts, written from README.md. It keeps every report that has
// arrived, and calls none of the rules' code.
import ../rules/batch { Report }
import ../rules/call { Minute }
import ../rules/votes { Party }
import ./script { Dispatch, Script }

data Sheet {
  issued: Int,
  usual: Int,
  reports: List<Report> = [],
  is_set_aside: Bool = false,
  is_ruled: Bool = false,
}

fn Sheet.newest(self) -> Report? { @reports.max_by(report => report.revision) }

fn Sheet.votes(self, party: Party) -> Int {
  report = @newest() else return 0
  if @is_set_aside { return 0 }
  if party == :harbor { report.votes.harbor } else { report.votes.upland }
}

fn Sheet.out(self) -> Int {
  if not @is_set_aside and @newest() is some(report) and report.stage != :partial { return 0 }
  max(0, @issued - @votes(:harbor) - @votes(:upland))
}

fn Sheet.is_suspicious(self) -> Bool {
  report = @newest() else return false
  total = report.votes.harbor + report.votes.upland
  if total > @issued { return true }
  if total == 0 or report.stage is :corrected | :confirmed { return false }
  ((F64(report.votes.harbor * 1000) / F64(total)).round() - F64(@usual)).abs() >= 180.0
}

// `certain_at` is when each race was first certain, and `assembly_certain_at` when eight first were
// for one party.
pub type Ledger {
  sheets: List<List<Sheet>>,
  to_come: List<Dispatch>,
  pub readonly certain_at: List<Minute?>,
  pub readonly assembly_certain_at: Minute? = none,
}

pub fn Ledger.new(script: Script) -> Ledger {
  sheets: List<List<Sheet>> = script.races.map(race => race.count.batches.map(batch => Sheet {
    issued: batch.issued,
    usual: batch.usual,
  }))

  Ledger { sheets, to_come: script.dispatches, certain_at: List.filled(script.races.size, none) }
}

pub fn Ledger.run_until(edit self, minute: Minute) {
  for place, dispatch in @to_come.filter(dispatch => dispatch.minute <= minute) {
    edit sheet = @sheets[dispatch.race][dispatch.batch]
    if sheet.reports.all(held => held.revision < dispatch.report.revision) {
      sheet.reports.push(dispatch.report)
      sheet.is_set_aside = false
      sheet.is_ruled = false
    }

    // Nothing is dated until all of the minute's reports are in.
    if @to_come[place + 1..].any(next => next.minute == dispatch.minute) { continue }
    for race in 0..@sheets.size {
      if @certain_at[race] is none and @certain_winner(race) is not none {
        @certain_at[race] = dispatch.minute
      }
    }

    if @assembly_certain_at is none and @assembly_winner() is not none {
      @assembly_certain_at = dispatch.minute
    }
  }

  @to_come.retain(dispatch => dispatch.minute > minute)
}

pub fn Ledger.rule(edit self, race: Size, batch: Size, is_set_aside: Bool) {
  @sheets[race][batch].is_set_aside = is_set_aside
  @sheets[race][batch].is_ruled = true
}

pub fn Ledger.batch_to_rule_on(self, race: Size) -> Size? {
  @sheets[race].find_where(sheet => sheet.is_suspicious() and not sheet.is_ruled)
}

pub fn Ledger.reports_set_aside(self, race: Size) -> Int {
  @sheets[race].count(sheet => sheet.is_set_aside)
}

pub fn Ledger.votes(self, race: Size, party: Party) -> Int {
  @sheets[race].sum(sheet => sheet.votes(party))
}

pub fn Ledger.out(self, race: Size) -> Int { @sheets[race].sum(sheet => sheet.out()) }

// The rival is handed all that could remain, and then every suspicious batch as well.
pub fn Ledger.certain_winner(self, race: Size) -> Party? {
  sheets = @sheets[race]
  for (party, rival) in [(Party.harbor, Party.upland), (Party.upland, Party.harbor)] {
    fewest = sheets.sum(sheet => if sheet.is_suspicious() { 0 } else { sheet.votes(party) })
    rivals_most = sheets.sum(sheet => if sheet.is_suspicious() {
      sheet.issued
    } else {
      sheet.votes(rival) + sheet.out()
    })

    if @votes(race, party) > @votes(race, rival) + @out(race) and fewest > rivals_most {
      return party
    }
  }

  none
}

pub fn Ledger.certain_seats(self, party: Party) -> Int {
  List.filled_by(@sheets.size, race => @certain_winner(race)).count(winner => winner == party)
}

// Returns how many seats the party hasn't lost.
pub fn Ledger.seats_in_reach(self, party: Party) -> Int {
  List.filled_by(@sheets.size, race => @has_lost(race, party)).count(has_lost => not has_lost)
}

pub fn Ledger.assembly_winner(self) -> Party? {
  Party.all.first_where(party => @certain_seats(party) >= 8)
}

// The party has lost if its rival is certain, or if the count has ended level.
pub fn Ledger.has_lost(self, race: Size, party: Party) -> Bool {
  is_final = @out(race) == 0 and not @sheets[race].any(sheet => sheet.is_suspicious())
  is_level = @votes(race, :harbor) == @votes(race, :upland)
  @certain_winner(race) == party.rival() or (is_final and is_level)
}

// Returns what the trailing candidate needs, in the gauge's words, or none if nobody trails.
pub fn Ledger.need(self, race: Size) -> Text? {
  (gap, out) = ((@votes(race, :harbor) - @votes(race, :upland)).abs(), @out(race))
  if gap == 0 { return none }
  if @certain_winner(race) is not none { return "More than remain" }
  if gap > out { return "A correction" }
  tenths = ((gap + out).ceil_div(2) * 1000).ceil_div(out)
  "{tenths / 10}.{tenths % 10}%"
}
