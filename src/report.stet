// Puts what was found about a door into words.
import ./door { Door }

pub fn heading(door: Door) -> Text {
  "The door has {door.dials.size.with_noun("dial")} and {door.buttons.size.with_noun("button")}.\n"
}
