// The keyboard shortcuts.
import widgets/shortcuts { Command }
import ./game/building
import ./game/calendar
import ./tools { Tool }

pub type Action = take_up(Tool) | undo | redo | next_spring | toggle_years

// Whether a key that's held goes on acting. A switch would flip at each repeat, and a year can't
// be taken back.
pub fn Action.repeats(self) -> Bool {
  match self {
    :undo | :redo => true
    :take_up(_) | :next_spring | :toggle_years => false
  }
}

pub live commands = Tool.all.map(tool => command(:take_up(tool), tool.label, "{Int(tool) + 1}")) + [
  command(:next_spring, "Next spring", "n"),
  command(:toggle_years, "Let the years pass, or pause", "p"),
  command(:undo, "Undo", "mod+z"),
  command(:redo, "Redo", "mod+shift+z"),
]

fn command(id: Action, label: Str, keys: shortcuts.Keys) -> Command<Action> {
  Command { id, label, keys }
}

pub fn run(action: Action) {
  match action {
    :take_up(tool) => building.take_up(tool)
    :undo => building.undo()
    :redo => building.redo()
    :next_spring => calendar.next_spring()
    :toggle_years => calendar.toggle_years()
  }
}
