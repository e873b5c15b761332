import widgets/shortcuts
import widgets/toasts
import widgets/tooltips
import ./desk
import ./views/briefing { Briefing }
import ./views/commands
import ./views/masthead { Masthead }
import ./views/queue_panel { QueuePanel }
import ./views/race_panel { RacePanel }
import ./views/review_panel { ReviewPanel }
import ./views/seat_map { SeatMap }
import ./views/tally_board { TallyBoard }
import ./views/wire { Wire }

view Page() {
  var listener = shortcuts.Listener()

  // A key that's held down mustn't go on to decide the next race.
  fn press(key: KeyEvent) {
    if key.repeat { return }
    if @listener.press(key, commands.available) is some(order) { commands.run(order) }
  }

  <div class="studio dark" on.keydown={press(event)}>
    <Masthead/>
    <TallyBoard races={desk.tonight.races}/>
    if desk.is_reviewing { <ReviewPanel/> } else { <Floor/> }
    <toasts.ToastList/>
    <tooltips.Tooltips/>
  </div>
}

view Floor() {
  <main class="floor">
    <div class="inbox">
      <Briefing/>
      <QueuePanel/>
    </div>
    <RacePanel race={desk.current}/>
    <div class="sidebar">
      <SeatMap/>
      <Wire/>
    </div>
  </main>
}
