// The two parties, and the arithmetic of votes between them.
import json { Json }

pub table Party | label: Str {
  harbor        | "Harbor"
  upland        | "Upland"
}

pub Party is Json

pub fn Party.rival(self) -> Party {
  if self == :harbor { :upland } else { :harbor }
}

pub type Ballots = Int where it >= 0

// Shares are in tenths of a percent, so that no rule depends on how a float rounds.
pub const whole = 1000
pub type Share = Int where 0 <= it <= whole

pub data Votes { harbor: Ballots = 0, upland: Ballots = 0 }

pub fn Votes.won_by(self, party: Party) -> Ballots {
  if party == :harbor { @harbor } else { @upland }
}

pub fn Votes.total(self) -> Ballots { @harbor + @upland }

// The lead is negative for the party that trails.
pub fn Votes.lead(self, party: Party) -> Int { @won_by(party) - @won_by(party.rival()) }

pub fn Votes.leader(self) -> Party? {
  claim every party: Party { (result == party) == (@lead(party) > 0) }

  if @harbor == @upland { return none }
  if @harbor > @upland { Party.harbor } else { Party.upland }
}

// Returns the party's share, to the nearest tenth of a percent, or none if there are no votes.
pub fn Votes.share(self, party: Party) -> Share? {
  total = @total()
  if total == 0 { return none }
  (@won_by(party) * whole + total / 2) / total
}

// Returns the fewest of the ballots that are `out` that someone must win to make up a `deficit`,
// when their rival wins the rest. It's none if even all of them wouldn't do.
pub fn ballots_to_catch_up(deficit: Int, out: Ballots) -> Ballots? {
  claim (result is none) == (deficit > out)
  claim if result is some(won) { won <= out and won - (out - won) >= deficit }
  claim if result is some(won) {
    every fewer in 0..won { fewer - (out - fewer) < deficit }
  }

  if deficit > out { return none }
  max(0, (out + deficit + 1) / 2)
}

// The same as a share of those ballots. It's rounded up, so that winning it is always enough.
pub fn share_to_catch_up(deficit: Int, out: Ballots) -> Share? {
  spec needed = ballots_to_catch_up(deficit, out) else 0
  claim (result is none) == (deficit > out)
  claim if result is some(share) { share * out >= needed * whole }
  claim if result is some(share) { share == 0 or (share - 1) * out < needed * whole }

  won = try ballots_to_catch_up(deficit, out)
  if out == 0 { 0 } else { (won * whole).ceil_div(out) }
}
