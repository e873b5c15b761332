import icons { Icon }
import widgets/dialog
import ../desk
import ../desk/clock
import ../desk/session

// A suggested night's number is short enough to tell a friend.
const most_suggested = 9999

pub view NewNight() {
  var is_asking = false

  <button
    aria-label="New night"
    class={if desk.is_reviewing { "primary" } else { "ghost" }}
    on.click={
      clock.pause()
      @is_asking = true
    }
  >
    <Icon name={icons.calendar_plus}/><span class="wide-only">"New night"</span>
  </button>
  if @is_asking { <NightDialog on.close={@is_asking = false}/> }
}

view NightDialog(on.close) {
  var number: Int? = 1 + Random.below(most_suggested)

  fn start() {
    desk.start_night(@number else return)
    on.close()
  }

  <dialog.Dialog aria-label="Start a new night" on.close={on.close()}>
    <form on.submit={start()}>
      <h2>"Start a new night"</h2>
      <p>"You're on night {session.night}. Starting another clears your calls."</p>
      <label>"Night number" <input inputmode="numeric" value={edit @number}/></label>
      <p class="muted">
        "A number always brings the same returns, so a friend can work the same night."
      </p>
      <footer>
        <button class="primary" disabled={@number is none}>"Start"</button>
        <button type="button" on.click={on.close()}>"Cancel"</button>
      </footer>
    </form>
  </dialog.Dialog>
}
