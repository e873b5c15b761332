// The keyboard shortcuts.
import widgets/shortcuts { Command, Keys }
import ../desk
import ../rules/race { Decision }
import ./words { label_of, referral_label }

pub type Order =
  | decide(Decision)
  | open(race: Size)
  | toggle_clock
  | skip_ahead
  | step_down_queue
  | toggle_watch

live available: List<Command<Order>> = if desk.is_reviewing {
  []
} else {
  @referrals + @decisions + always
}

live decisions: List<Command<Order>> = desk.choices.map(decision => Command {
  id: Order.decide(decision),
  label: label_of(decision, desk.opened, desk.tonight.races),
  keys: key_for(decision),
})

live referrals: List<Command<Order>> = if desk.referral is some(race) {
  [
    Command {
      id: Order.open(race),
      label: referral_label(desk.tonight.races[race]),
      keys: referral_key,
    },
  ]
} else {
  []
}

pub const referral_key: Keys = "o"
pub const watch_key: Keys = "v"

pub const always: List<Command<Order>> = [
  Command { id: Order.toggle_clock, label: "Go live, or pause", keys: "p" },
  Command { id: Order.skip_ahead, label: "Skip ahead", keys: "n" },
  Command { id: Order.step_down_queue, label: "Open what's next in the queue", keys: "j" },
  Command { id: Order.toggle_watch, label: "Watch the open race, or stop", keys: watch_key },
]

pub table key_for(decision: Decision) -> Keys {
  :call(_)             => "c"
  :wait                => "w"
  :retract             => "r"
  :stand_by            => "b"
  :rule(_, :set_aside) => "s"
  :rule(_, _)          => "k"
}

fn run(order: Order) {
  claim desk.decide.calls.size <= 1
  claim before desk.decide(decision) { order == :decide(decision) }

  match order {
    :decide(decision) => desk.decide(decision)
    :open(race) => desk.open(:race(race))
    :toggle_clock => desk.toggle_clock()
    :skip_ahead => desk.skip_ahead()
    :step_down_queue => desk.step_down_queue()
    :toggle_watch => desk.toggle_watch()
  }
}

// The studio, which hears every key. It may make a decision (see app.stet), so keep it to that.
pub view Keyboard(children: view()) {
  var listener = shortcuts.Listener()

  // A key that's held down mustn't go on to decide the next race.
  fn press(key: KeyEvent) {
    if key.repeat { return }
    if @listener.press(key, @available) is some(order) { run(order) }
  }

  <div class="studio dark" on.keydown={press(event)}>children()</div>
}
