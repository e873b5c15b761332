// A call, and whether it has weakened.
import ./count { Count }
import ./certainty { is_beyond_reach, is_in_doubt, undoubted_lead_is_safe }
import ./votes { Party, Share, share_to_catch_up, whole }

// A call has weakened once its footing slips, or the other side needs 3 points less than it did.
const weakening = 30

// Time is in minutes since the polls closed.
pub type Minute = Int

// How a race's call stands, from the worst to the best. Likely goes by the figures alone.
//
// The Assembly's call goes by `Step`, which has a rung for shaky. A race's call doesn't weaken just
// by ceasing to be shaky, since its rival's need is a finer measure of that, so here a shaky lead
// is only leading. And `Step` has no rung for wrong, which depends on the seats still open.
pub type Footing = wrong | not_leading | leading | likely | certain

// `rival_needs` is the whole when no share of what's out would be enough.
pub data Strength { footing: Footing, rival_needs: Share }

pub spec fn Strength.is_at_least(self, other: Strength) -> Bool {
  Int(@footing) >= Int(other.footing) and @rival_needs >= other.rival_needs
}

pub fn strength_of(party: Party, count: Count) -> Strength {
  claim result.rival_needs == (share_to_catch_up(count.lead(party), count.most_out()) else whole)
  claim (result.footing == :certain) == is_beyond_reach(count.batches, party)
  claim (result.footing is :leading | :likely | :certain) == (count.lead(party) > 0)

  rival_needs = count.needed_share(party.rival()) else whole
  Strength { footing: footing_of(party, count), rival_needs }
}

fn weaker_of(a: Strength, b: Strength) -> Strength {
  footing = if Int(a.footing) < Int(b.footing) { a.footing } else { b.footing }
  Strength { footing, rival_needs: min(a.rival_needs, b.rival_needs) }
}

fn stronger_of(a: Strength, b: Strength) -> Strength {
  footing = if Int(a.footing) > Int(b.footing) { a.footing } else { b.footing }
  Strength { footing, rival_needs: max(a.rival_needs, b.rival_needs) }
}

fn footing_of(party: Party, count: Count) -> Footing {
  if count.is_certain_for(party) { return :certain }
  if count.favors(party) { return :likely }
  if count.lead(party) > 0 { return :leading }
  if count.is_final() or count.is_certain_for(party.rival()) { :wrong } else { :not_leading }
}

// `best` has the best footing, and the most that the rival has needed, since the editor made the
// call or last stood by it. The two may come from different moments.
pub data Call { party: Party, minute: Minute, best: Strength }

// Returns the call with its best raised to the count's. What it gains from a suspicious report
// doesn't count until the editor keeps that, or setting it aside would look like a weakening.
pub fn Call.strengthened_by(self, count: Count) -> Call {
  claim result.party == @party and result.minute == @minute
  claim result.best.is_at_least(@best)

  // It's never raised above what the editor could see, which would bring a sound call back.
  spec seen = strength_of(@party, count)
  claim result.best.rival_needs <= max(@best.rival_needs, seen.rival_needs)
  claim Int(result.best.footing) <= max(Int(@best.footing), Int(seen.footing))

  now = weaker_of(strength_of(@party, count), strength_of(@party, count.without_awaiting_ruling()))
  Call { ..self, best: stronger_of(@best, now) }
}

// A call is wrong once its rival is certain, or the count has ended in a tie.
pub fn Call.is_wrong(self, count: Count) -> Bool {
  spec is_final_tie =
    count.lead(@party) == 0 and count.most_out() == 0 and not count.has_suspicious()
  claim result == (is_beyond_reach(count.batches, @party.rival()) or is_final_tie)

  proof if every batch in count.batches { not is_in_doubt(batch) } {
    undoubted_lead_is_safe(count.batches, @party.rival())
  }

  footing_of(@party, count) == :wrong
}

pub fn Call.has_weakened(self, count: Count) -> Bool {
  claim if count.is_certain_for(@party.rival()) { result }
  claim if @best.footing is :leading | :likely | :certain and count.lead(@party) <= 0 { result }
  spec today = strength_of(@party, count)
  claim result
    == (today.footing == :wrong
      or Int(today.footing) < Int(@best.footing)
      or @best.rival_needs - today.rival_needs >= 30)

  now = strength_of(@party, count)
  has_slipped = Int(now.footing) < Int(@best.footing)
  @is_wrong(count) or has_slipped or now.rival_needs <= @best.rival_needs - weakening
}
