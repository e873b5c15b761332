// The keyboard shortcuts.
import widgets/shortcuts { Command, Keys }
import ../desk
import ../desk/clock
import ../desk/session
import ../rules/queue { Choice }
import ./words { label_of }

pub type Order = choose(Choice) | toggle_clock | skip_ahead | step_down_queue | toggle_watch

live available: List<Command<Order>> = if desk.is_reviewing { [] } else { @offered + always }

live offered: List<Command<Order>> = desk.choices.map(choice => Command {
  id: Order.choose(choice),
  label: label_of(choice, desk.opened, session.tonight.races),
  keys: key_for(choice),
})

pub const watch_key: Keys = "v"

pub const always: List<Command<Order>> = [
  Command { id: Order.toggle_clock, label: "Go live, or pause", keys: "p" },
  Command { id: Order.skip_ahead, label: "Skip ahead", keys: "n" },
  Command { id: Order.step_down_queue, label: "Open what's next in the queue", keys: "j" },
  Command { id: Order.toggle_watch, label: "Watch the open race, or stop", keys: watch_key },
]

pub table key_for(choice: Choice) -> Keys {
  :decide(:call(_))             => "c"
  :decide(:wait)                => "w"
  :decide(:retract)             => "r"
  :decide(:stand_by)            => "b"
  :decide(:rule(_, :set_aside)) => "s"
  :decide(:rule(_, _))          => "k"
  :refer_to(_)                  => "o"
}

fn run(order: Order) {
  claim desk.decide.calls.size <= 1
  claim before desk.decide(decision) { order == :choose(:decide(decision)) }

  match order {
    :choose(:decide(decision)) => desk.decide(decision)
    :choose(:refer_to(race)) => desk.open(:race(race))
    :toggle_clock => clock.toggle()
    :skip_ahead => desk.skip_ahead()
    :step_down_queue => desk.step_down_queue()
    :toggle_watch => desk.toggle_watch()
  }
}

// The studio, which hears every key. It may make a decision (see app.stet), so keep it to that.
pub view Keyboard(children: view()) {
  var listener = shortcuts.Listener()

  // A key that's held down mustn't go on to decide the next race.
  fn press(key: KeyEvent) {
    if key.repeat { return }
    if @listener.press(key, @available) is some(order) { run(order) }
  }

  <div class="studio dark" on.keydown={press(event)}>children()</div>
}
