import widgets/toasts
import widgets/tooltips
import ./desk
import ./desk/session
import ./night/evening { Evening, replay }
import ./night/review { review_of }
import ./rules/assembly { Assembly }
import ./rules/race { Race }
import ./views/briefing { Briefing }
import ./views/commands { Keyboard }
import ./views/masthead { Masthead }
import ./views/new_night
import ./views/prompt { DecisionButton }
import ./views/queue_panel { QueuePanel }
import ./views/race_panel { OpenPanel }
import ./views/returns_table { RulingButton }
import ./views/review_panel { ReviewPanel }
import ./views/seat_map { SeatMap }
import ./views/tally_board { TallyBoard }
import ./views/wire { Wire }

// Only the editor makes or retracts a call. These cover every handler and task, so a decision can
// only come from its button or its key, or be played again from the save.
claim never uses Race.decide except [Evening.decide]
claim never uses Assembly.decide except [Evening.decide]
claim never uses Evening.decide except [desk.decide, desk.rule_on, replay]
claim never uses desk.decide except [DecisionButton, Keyboard]
claim never uses desk.rule_on except [RulingButton]

// Nor can the calls be changed by swapping the night for another, or by writing over the save.
claim never uses Evening.new except [
  session.saved_evening,
  session.load,
  desk.start_night,
  review_of,
]

claim never uses desk.start_night except [new_night.NewNight]
claim never uses Storage.set except [session.save]

// Unless it has just taken up a night, a tab first checks for another tab's calls.
claim before session.save() {
  session.is_up_to_date returned true or session.take_up returned _
}

view Page() {
  <Keyboard>
    <Masthead/>
    <TallyBoard races={session.tonight.races} assembly={session.tonight.assembly}/>
    if desk.is_reviewing { <ReviewPanel/> } else { <Floor/> }
    <toasts.ToastList/>
    <tooltips.Tooltips/>
  </Keyboard>
}

view Floor() {
  <main class="floor">
    <div class="inbox">
      <Briefing/>
      <QueuePanel/>
    </div>
    <OpenPanel/>
    <div class="sidebar">
      <SeatMap/>
      <Wire/>
    </div>
  </main>
}
