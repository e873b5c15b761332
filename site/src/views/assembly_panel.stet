// What each party needs to win the Assembly, and the races that will decide it.
import fields
import extra/data_table
import ../desk
import ../rules/control { by_safety }
import ../rules/race { Race }
import ../rules/votes { Party }
import ./words { need_line, party_class, seats_line }

data SeatRow { id: Size, seat: Text }
SeatRow is fields.Fields

pub view AssemblyDetails(races: [Race]) {
  <ul class="needs">
    for party in Party.all {
      <li class={party_class(party)}>{seats_line(races, party)}</li>
    }
  </ul>
  <section>
    <h3 class="eyebrow">"From Harbor's safest to Upland's safest"</h3>
    <Ladder races={races}/>
  </section>
}

view Ladder(races: [Race]) {
  live rows = by_safety(races).map(id => SeatRow { id, seat: races[id].seat.name })
  live columns = [
    data_table.column("seat", "Race", sortable: false),
    data_table.column("outlook", "Outlook", has_data: false),
    data_table.column("need", "To draw level", has_data: false),
  ]
  live table = data_table.table(@rows, row => row.seat, @columns)

  <data_table.Table table={@table} label="Races by safety" class="ladder" cards={false}>
    view cell(row, field) {
      race = races[row.id]
      match field {
        "seat" => <SeatName id={row.id} race={race}/>
        "outlook" => <Standing race={race}/>
        else => <span class="rival">{need_line(race) else "Nobody leads"}</span>
      }
    }
  </data_table.Table>
}

view SeatName(id: Size, race: Race) {
  // The list is long, so the top of the race may be out of sight.
  fn go() {
    Window.scroll_to("race")
    desk.open(:race(id))
  }

  <button class="plain row-link {party_class(race.count.leader())}" on.click={go()}>
    {race.seat.name}
  </button>
  if id == desk.decider { " " <span class="deciding">"Deciding seat"</span> }
}

view Standing(race: Race) {
  live outlook = race.count.outlook()

  <span class="standing tone-{@outlook.name}">{@outlook.label}</span>
  if race.count.leader() is some(party) {
    " " <small class={party_class(party)}>{party.label}</small>
  }
}
