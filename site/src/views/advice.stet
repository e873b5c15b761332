// What the desk tells the editor about a race, or the Assembly.
import ../night/evening { Evening }
import ../rules/assembly { Assembly, AssemblyCall, majority_step_by_figures }
import ../rules/batch { Batch }
import ../rules/call { Call }
import ../rules/control { control_of, has_certain_majority, leader_of }
import ../rules/queue { Choice, Contest }
import ../rules/race { Race }
import ../rules/certainty { is_beyond_reach }
import ../rules/votes { Party, whole }
import ./words { batch_name, clock_time, percent }

const lead_is_certain = "The lead is bigger than all the ballots that could remain."
const call_is_certain = "The count has made it certain."
const call_may_come_back = "If the call weakens, it comes back to the top of the queue."
const majority_is_certain = "Eight races are each certain for it."

// All that the prompt says, in order. `doubt` is about a report that's to be ruled on, when the
// rest is about a weakened call.
pub data Advice {
  headline: Text,
  detail: Text,
  reassurance: Text? = none,
  doubt: Text? = none,
  caveats: List<Text> = [],
}

pub fn advice_on(evening: Evening, contest: Contest, urged: Choice?) -> Advice {
  // Whatever is added, what `on_race` and `on_assembly` claim of their words holds on the page.
  spec own = match contest {
    :race(id) => on_race(evening.races[id])
    :assembly => on_assembly(evening.assembly, evening.races)
  }

  claim result.headline == own.headline and result.detail == own.detail

  var (advice, awaited) = match contest {
    :race(id) => (on_race(evening.races[id]), "its next report")
    :assembly => (on_assembly(evening.assembly, evening.races), "its outlook to change")
  }

  if urged is some(:decide(:stand_by)) { advice.reassurance = "The figures still favor your call." }
  if urged is some(:refer_to(id)) {
    seat = evening.races[id].seat.name
    advice.doubt = "A suspicious report in {seat} awaits your ruling, so see to that first."
  }

  if evening.is_waiting_on(contest) { advice.caveats.push("You're waiting for {awaited}.") }
  set_aside = evening.reports_set_aside_in(contest)
  if set_aside > 0 {
    reports = set_aside.with_noun("report", "reports")
    advice.caveats.push("These figures leave out {reports} that you set aside.")
  }

  advice
}

fn on_race(race: Race) -> Advice {
  claim if result.detail == lead_is_certain or result.headline.ends_with(" be caught") {
    any party: Party { is_beyond_reach(race.count.batches, party) }
  }

  claim if result.detail == call_is_certain {
    race.call is some(made) and is_beyond_reach(race.count.batches, made.party)
  }

  if race.call is some(made) and race.has_weakened_call() { return on_weakened_call(race, made) }
  if race.batch_to_rule_on() is some(batch) { return on_suspicious(race.count.batches[batch]) }
  if race.call is some(made) { return on_call(race, made) }
  if race.count.leader() is some(leader) { return on_lead(race, leader) }
  detail = match race.count.outlook() {
    :no_votes => "No votes have been counted."
    :tied => "The count has ended in a tie."
    else => "The candidates are level."
  }

  Advice { headline: "There's nobody to call it for", detail }
}

fn on_lead(race: Race, leader: Party) -> Advice {
  (name, rival) = (race.candidate(leader), race.candidate(leader.rival()))
  match race.count.outlook() {
    :certain => Advice { headline: "{name} can't be caught", detail: lead_is_certain }
    :likely => Advice {
      headline: "{name} is likely, but not certain",
      detail: "{rival} could still catch up, but only by doing far better than expected.",
    }
    :shaky => Advice {
      headline: "{name} has a lead that may not last",
      detail: if race.count.has_suspicious() {
        "A clerk is still checking a suspicious report."
      } else {
        "{rival} is expected to get enough of what's left, or close to it."
      },
    }
    else => Advice {
      headline: "Too soon to say",
      detail: "The lead is small against what's still out, so a call now would be a gamble.",
    }
  }
}

fn on_suspicious(batch: Batch) -> Advice {
  votes = batch.report?.votes else panic("only a report can be suspicious")
  problem = if batch.suspicion() is some(:odd_swing) and votes.share(:harbor) is some(share) {
    "It gives Harbor {percent(share)}, where {percent(batch.usual)} is usual."
  } else {
    "It has {votes.total().with_commas()} votes, but only {batch.issued.with_commas()} ballots were issued."
  }

  Advice {
    headline: "{batch_name(batch)}: this report looks wrong",
    detail: "{problem} Set it aside to leave it out of the count while the clerk checks.",
  }
}

fn on_call(race: Race, made: Call) -> Advice {
  Advice {
    headline: "You called it for {race.candidate(made.party)} at {clock_time(made.minute)}",
    detail: if race.has_certain_call() { call_is_certain } else { call_may_come_back },
  }
}

fn on_weakened_call(race: Race, made: Call) -> Advice {
  call = "Your call for {race.candidate(made.party)}"
  detail = how_it_weakened(race, made)
  if made.is_wrong(race.count) { return Advice { headline: "{call} is wrong", detail } }

  report = race.batch_to_rule_on().map(batch => on_suspicious(race.count.batches[batch]))
  doubt = report.map(advice => "{advice.headline}. {advice.detail}")
  Advice { headline: "{call} has weakened", detail, doubt }
}

fn how_it_weakened(race: Race, made: Call) -> Text {
  rival = race.candidate(made.party.rival())
  deficit = -race.count.lead(made.party)
  if race.count.outlook() == :tied { return "The count has ended in a tie." }
  if made.is_wrong(race.count) {
    return "{rival} leads by {deficit.with_commas()}, and can't be caught."
  }

  if deficit > 0 { return "{rival} now leads by {deficit.with_commas()}." }
  if deficit == 0 { return "{rival} has drawn level." }

  needed = race.count.needed_share(made.party.rival())
    else return "A suspicious report has put it in doubt."
  if needed >= made.best.rival_needs {
    return "{rival} needs {percent(needed)} of what could remain, and is now in with a chance of it."
  }

  before = if made.best.rival_needs == whole {
    "100% or more"
  } else {
    percent(made.best.rival_needs)
  }

  "{rival} now needs {percent(needed)} of what could remain, down from {before}."
}

fn on_assembly(assembly: Assembly, races: [Race]) -> Advice {
  claim if result.detail == majority_is_certain {
    any party: Party { has_certain_majority(races, party) }
  }

  claim if result.detail == call_is_certain {
    assembly.call is some(made) and has_certain_majority(races, made.party)
  }

  made = assembly.call else return on_control(races)
  party = made.party.label
  if assembly.has_wrong_call(races) {
    detail = "{party} can no longer win eight seats."
    return Advice { headline: "Your call for {party} is wrong", detail }
  }

  if assembly.has_weakened_call(races) {
    return Advice {
      headline: "Your call for {party} has weakened",
      detail: how_it_slipped(made, races),
    }
  }

  Advice {
    headline: "You called it for {party} at {clock_time(made.minute)}",
    detail: if control_of(races) == :certain(made.party) {
      call_is_certain
    } else {
      call_may_come_back
    },
  }
}

fn on_control(races: [Race]) -> Advice {
  match control_of(races) {
    :certain(party) => Advice {
      headline: "{party.label} can't be caught",
      detail: majority_is_certain,
    }
    :likely(party) => Advice {
      headline: "{party.label} is likely, but not certain",
      detail: "It needs races that are likely to go its way, but could still be overturned.",
    }
    :shaky(party) => Advice {
      headline: "{party.label} has a majority that may not last",
      detail: "It has large leads in eight races, but it needs at least one that's shaky.",
    }
    :too_soon if leader_of(races) is some(party) => Advice {
      headline: "Too soon to say",
      detail: "{party.label} leads in eight races, but it needs a small lead to hold, so a call now would be a gamble.",
    }
    :too_soon => Advice {
      headline: "There's nobody to call it for",
      detail: "Neither party leads in eight races.",
    }
    :no_majority => Advice {
      headline: "There's nobody to call it for",
      detail: "A tie has left neither party able to win eight seats.",
    }
  }
}

// Names the lowest step that the party has lost.
fn how_it_slipped(made: AssemblyCall, races: [Race]) -> Text {
  party = made.party.label
  match majority_step_by_figures(races, made.party) {
    :not_leading => "{party} no longer leads in eight races."
    :leading => "{party} no longer has a large lead in eight races."
    :shaky => "The figures no longer make {party} likely in eight races."
    :likely | :certain => "{party} is no longer certain of eight races."
  }
}
