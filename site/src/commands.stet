// The keyboard. Each list feeds both the keys and the help, so that they can't disagree.
import widgets/shortcuts { Command }

pub type Order =
  | aim_outward
  | aim_inward
  | advance
  | undo
  | restart
  | hint
  | levels
  | help
  | undo_edit
  | close_workshop

pub const in_game: List<Command<Order>> = [
  Command { id: :aim_outward, label: "Aim further out", keys: "up" },
  Command { id: :aim_inward, label: "Aim further in", keys: "down" },
  Command { id: :advance, label: "Advance", keys: "right" },
  Command { id: :undo, label: "Undo", keys: "left" },
  Command { id: :restart, label: "Restart", keys: "r" },
  Command { id: :hint, label: "Hint", keys: "h" },
  Command { id: :levels, label: "Levels", keys: "l" },
  Command { id: :help, label: "How to play", keys: "?" },
]

pub const in_workshop: List<Command<Order>> = [
  Command { id: :undo_edit, label: "Undo", keys: "mod+z" },
  Command { id: :close_workshop, label: "Close the workshop", keys: "escape" },
] + in_game.filter(command => command.id is :levels | :help)
