// A call, and whether it has weakened.
import ./count { Count }
import ./votes { Party, Share, whole }

// A call has weakened once its footing slips, or the other side needs 3 points less than it did.
const weakening = 30

// Time is in minutes since the polls closed.
pub type Minute = Int

// These are in order, from the worst to the best.
pub type Footing = beaten | not_ahead | ahead | favored | certain

// `rival_needs` is the whole when no share of what's out would be enough.
pub data Strength { footing: Footing, rival_needs: Share }

pub fn strength_of(party: Party, count: Count) -> Strength {
  rival_needs = count.needed_share(party.rival()) else whole
  Strength { footing: footing_of(party, count), rival_needs }
}

fn footing_of(party: Party, count: Count) -> Footing {
  if count.is_certain_for(party) { return :certain }
  if count.favors(party) { return :favored }
  if count.lead(party) > 0 { return :ahead }
  if count.is_final() or count.is_certain_for(party.rival()) { :beaten } else { :not_ahead }
}

// `best` is the strongest that the call has been since the editor made it, or last stood by it.
pub data Call { party: Party, minute: Minute, best: Strength }

// Returns the call with its high-water mark raised to the count's. A suspicious report doesn't
// raise it, or its correction would look like a weakening.
pub fn Call.strengthened_by(self, count: Count) -> Call {
  claim result.party == @party and result.minute == @minute

  now = strength_of(@party, count)
  is_stronger = Int(now.footing) >= Int(@best.footing) and now.rival_needs >= @best.rival_needs
  if is_stronger and not count.has_suspicious() { Call { ..self, best: now } } else { self }
}

pub fn Call.is_beaten(self, count: Count) -> Bool { footing_of(@party, count) == :beaten }

pub fn Call.has_weakened(self, count: Count) -> Bool {
  claim if count.is_certain_for(@party.rival()) { result }
  claim if @best.footing is :ahead | :favored | :certain and count.lead(@party) <= 0 { result }

  now = strength_of(@party, count)
  has_slipped = Int(now.footing) < Int(@best.footing)
  @is_beaten(count) or has_slipped or now.rival_needs <= @best.rival_needs - weakening
}
