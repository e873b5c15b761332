// Every race at a glance, as a map of hexagons.
import ../desk
import ../desk/session
import ../night/names { places }
import ../rules/race { Race }
import ./words { party_class }

pub view SeatMap() {
  <section class="panel" aria-label="Every race">
    <h2 class="eyebrow">"Every race"</h2>
    <div class="map">
      for id, race in session.tonight.races key id { <Hexagon id={id} race={race}/> }
    </div>
    <p class="legend">"A solid seat is called. A tint shows who leads."</p>
  </section>
}

view Hexagon(id: Size, race: Race) {
  <button
    class="plain hexagon {party_class(race.called_for() else race.count.leader())}"
    class.called={race.call is not none}
    style.left="{F64(places[id].column) * 12.5}%"
    style.top="{F64(places[id].row) * 18.75}%"
    aria-label="Open {race.seat.name}"
    aria-description={description(race)}
    aria-current={desk.opened == :race(id)}
    on.click={go_to(id)}
  >
    <strong>{race.seat.name}</strong>
    <small>{status(race)}</small>
  </button>
}

// In a narrow window the map is below the open race, which may be out of sight.
fn go_to(race: Size) {
  desk.open(:race(race))
  if Window.matches_media("(max-width: 1200px)") { Window.scroll_to("race") }
}

fn status(race: Race) -> Str {
  if race.has_wrong_call() { return "Wrong" }
  if race.has_weakened_call() { return "Weakened" }
  if race.call is none { race.count.outlook().label } else { "Called" }
}

// Says what the colors do, for a screen reader.
fn description(race: Race) -> Text {
  party = (race.called_for() else race.count.leader()) else return status(race)
  "{party.label}: {status(race)}"
}
