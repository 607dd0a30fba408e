// The keyboard's shortcuts. One list feeds both the keys and the help.
import widgets/shortcuts { Command }
import ./dialogs
import ./duty
import ./game
import ./giving_up
import ./sound

pub type Action = snip | serve | start_over | give_up | next | mute | help

pub live all = [
  Command { id: Action.snip, label: "Snip", keys: "space" },
  Command { id: Action.serve, label: "Serve", keys: "s" },
  if duty.is_on_tour {
    Command { id: Action.give_up, label: "Give up", keys: "r" }
  } else {
    Command { id: Action.start_over, label: "Start over", keys: "r" }
  },
  Command {
    id: Action.next,
    label: if duty.is_on_tour { "Next morning" } else { "Next breakfast" },
    keys: "n",
  },
  Command { id: Action.mute, label: "Sound on or off", keys: "m" },
  Command { id: Action.help, label: "Help and pause", keys: "?" },
]

var listener = shortcuts.Listener()

pub fn key_down(event: KeyEvent) {
  action = @listener.press(event, @all) else return

  // A key that's held down mustn't spend every snip, or run through the whole menu.
  if event.repeat { return }
  match action {
    :snip => game.snip()
    :serve => game.serve()
    :start_over => game.start_over()
    :give_up => giving_up.ask()
    :next => game.start_next()
    :mute => sound.toggle()
    :help => dialogs.open(:help)
  }
}
