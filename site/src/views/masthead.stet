import icons { Icon }
import ../desk
import ../desk/clock { Pace }
import ../desk/session
import ./new_night { NewNight }
import ./words { clock_time }

pub view Masthead() {
  live is_over = session.tonight.is_over()

  <header>
    <h1>"Call It " <span>"or Wait"</span></h1>
    <p class="clock" class.on-air={clock.is_running and not @is_over}>
      <time>{clock_time(session.tonight.minute)}</time>
      <span class="lamp">
        if @is_over { "Final" } else if clock.is_running { "Live" } else { "Paused" }
      </span>
    </p>
    if @is_over {
      <button class.primary={not desk.is_reviewing} on.click={desk.toggle_review()}>
        if desk.is_reviewing { "Back to the desk" } else { "See how you did" }
      </button>
    } else {
      <ClockControls/>
    }
    <div><NewNight/></div>
  </header>
}

view ClockControls() {
  <div class="controls">
    <button class="run" class.primary={not clock.is_running} on.click={clock.toggle()}>
      if clock.is_running {
        <Icon name={icons.pause}/>"Pause"
      } else {
        <Icon name={icons.play}/>"Go live"
      }
    </button>
    <div class="segmented" role="group" aria-label="Speed">
      for pace in Pace.all {
        <button aria-pressed={pace == clock.pace} on.click={clock.set_pace(pace)}>
          {pace.label}
        </button>
      }
    </div>
    <button on.click={desk.skip_ahead()}><Icon name={icons.skip_forward}/>"Skip ahead"</button>
  </div>
}
