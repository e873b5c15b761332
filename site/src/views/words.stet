// How times, shares, parties and choices are written on the page.
import ../rules/batch { Batch }
import ../rules/call { Minute }
import ../rules/certainty { is_beyond_reach }
import ../rules/control { Control, need_of, seats_open }
import ../rules/queue { Choice, Contest }
import ../rules/race { Race }
import ../rules/votes { Party, Share }

const polls_close_hour = 20

pub fn clock_time(minute: Minute) -> Text {
  hour = (polls_close_hour + minute / 60) % 24
  half = if hour < 12 { "AM" } else { "PM" }
  "{(hour + 11) % 12 + 1}:{(minute % 60).zero_pad(2)} {half}"
}

expect clock_time(5) == "8:05 PM"
expect clock_time(240) == "12:00 AM"
expect clock_time(301) == "1:01 AM"

pub fn percent(share: Share) -> Text { "{share / 10}.{share % 10}%" }

expect percent(605) == "60.5%"

// A negative number gets a minus sign, and not a hyphen.
pub fn points(number: Int) -> Text { number.with_commas().replace("-", "−") }

expect points(-1200) == "−1,200"
expect points(0) == "0"

// Returns the class that gives an element its party's color.
pub table party_class(party: Party?) -> Literal {
  some(:harbor) => "harbor"
  some(:upland) => "upland"
  none          => "nobody"
}

// Such as "Ada Holt +1,204".
pub fn lead_line(race: Race) -> Text {
  leader = race.count.leader() else return "Nobody leads"
  "{race.candidate(leader)} +{race.count.lead(leader).with_commas()}"
}

fn surname(name: Str) -> Str { name.cut_last(' ').1 else name }

// Such as "Usher needs 60.6%", which is the gauge's figure. It's none if nobody leads.
pub fn need_line(race: Race) -> Text? {
  claim (result is some(line) and line.ends_with(" needs more than remain"))
    == (any party: Party { is_beyond_reach(race.count.batches, party) })

  trailer = (try race.count.leader()).rival()
  name = surname(race.candidate(trailer))
  if race.count.needed_share(trailer) is some(needed) { return "{name} needs {percent(needed)}" }

  if race.count.rests_on_doubt() {
    "{name} needs a correction"
  } else {
    "{name} needs more than remain"
  }
}

pub fn name_of(contest: Contest, races: [Race]) -> Str {
  if contest is :race(id) { races[id].seat.name } else { "The Assembly" }
}

pub fn call_name(contest: Contest, races: [Race]) -> Text {
  if contest is :race(id) {
    "Your call in {races[id].seat.name}"
  } else {
    "Your call for the Assembly"
  }
}

pub fn control_line(control: Control) -> Text {
  match control {
    :too_soon => "Too soon"
    :no_majority => "No majority"
    :shaky(party) => "Shaky for {party.label}"
    :likely(party) => "Likely for {party.label}"
    :certain(party) => "Certain for {party.label}"
  }
}

// Returns the name of the race's outlook that has the same color.
pub table control_tone(control: Control) -> Literal {
  :too_soon    => "open"
  :no_majority => "tied"
  :shaky(_)    => "shaky"
  :likely(_)   => "likely"
  :certain(_)  => "certain"
}

// Such as "Harbor needs 5 of the 10 seats still open".
pub fn seats_line(races: [Race], party: Party) -> Text {
  match need_of(races, party) {
    :has_majority => "{party.label} has eight certain seats"
    :out_of_reach => "{party.label} can't reach eight"
    :more(seats) => {
      open = seats_open(races).with_noun("seat", "seats")
      "{party.label} needs {seats} of the {open} still open"
    }
  }
}

// Such as "Dockside, mail".
pub fn batch_name(batch: Batch) -> Text {
  "{batch.district}, {batch.ballot_type.label.lower_ascii()}"
}

pub fn label_of(choice: Choice, contest: Contest, races: [Race]) -> Text {
  match choice {
    :decide(:call(party)) if contest is :race(id) => "Call it for {races[id].candidate(party)}"
    :decide(:call(party)) => "Call it for {party.label}"
    :decide(:wait) => "Wait"
    :decide(:retract) => "Retract the call"
    :decide(:stand_by) => "Stand by it"
    :decide(:rule(_, :set_aside)) => "Set it aside"
    :decide(:rule(_, _)) => "Keep it in"
    :refer_to(id) => "Rule on {races[id].seat.name}"
  }
}
