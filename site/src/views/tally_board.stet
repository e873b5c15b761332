// The seat tally, as the viewers see it.
import icons { Icon }
import ../desk
import ../rules/assembly { Assembly }
import ../rules/race { Race }
import ../rules/tally
import ../rules/votes { Party }
import ./words { party_class }

pub view TallyBoard(races: [Race], assembly: Assembly) {
  <section class="panel tally" aria-label="Seat tally">
    <PartyTotal races={races} party={:harbor}/>
    <div class="chamber">
      <Headline races={races} assembly={assembly}/>
      <div class="seats">
        for id in tally.seating(races) { <Seat id={id} race={races[id]}/> }
      </div>
    </div>
    <PartyTotal races={races} party={:upland}/>
  </section>
}

view Headline(races: [Race], assembly: Assembly) {
  live winner = assembly.called_for()
  live is_weakened = assembly.has_weakened_call(races)

  // On a phone the Assembly opens below the queue, which may be out of sight.
  fn go() {
    desk.open(:assembly)
    if Window.matches_media("(max-width: 800px)") { Window.scroll_to("race") }
  }

  <p role="status">
    <button
      class="plain headline {party_class(@winner)}"
      class.won={@winner is not none}
      class.in-doubt={@is_weakened}
      aria-description="Opens the Assembly"
      aria-current={desk.opened == :assembly}
      on.click={go()}
    >
      if @winner is some(party) {
        <span>
          "Your desk calls the Assembly for {party.label}"
          if @is_weakened {
            " · "
            <strong class="tone-weakened">
              if assembly.has_wrong_call(races) { "Call wrong" } else { "Call weakened" }
            </strong>
          }
        </span>
      } else {
        "{tally.majority(races)} seats win the Aldermere Assembly · {tally.seats_uncalled(races)} uncalled"
      }
      <Icon name={icons.chevron_right}/>
    </button>
  </p>
}

view PartyTotal(races: [Race], party: Party) {
  <div class="total {party_class(party)}">
    <strong>"{tally.seats_called(races, party)}"</strong>
    <span>{party.label}<small>"{tally.seats_certain(races, party)} certain"</small></span>
  </div>
}

view Seat(id: Size, race: Race) {
  live is_wrong = race.has_wrong_call()
  live verdict = if @is_wrong { ", call wrong" } else { "" }

  if race.called_for() is some(party) {
    <button
      class="plain seat {party_class(party)}"
      class.certain={race.has_certain_call()}
      class.weakened={race.has_weakened_call()}
      class.wrong={@is_wrong}
      aria-label="{race.seat.name}, called for {party.label}{@verdict}"
      data-tip={race.seat.name}
      on.click={desk.open(:race(id))}
    >
      if race.has_certain_call() { <Icon name={icons.lock}/> }
      if race.has_weakened_call() {
        <Icon name={if @is_wrong { icons.x } else { icons.trending_down }}/>
      }
    </button>
  } else {
    <div class="seat"></div>
  }
}
