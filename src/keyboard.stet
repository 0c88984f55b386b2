// Evens out the differences in what terminals send for Enter and Backspace.
import extra/tui { Event, Key, Mods }

pub type Keyboard {
  // The last key was a carriage return, so a line feed now would be part of the same Enter.
  pub readonly follows_return: Bool,
}

pub fn Keyboard.new() -> Keyboard { Keyboard { follows_return: false } }

// Notes the event, and returns false if it's only the second half of an Enter.
pub fn Keyboard.accept(edit self, event: Event) -> Bool {
  followed_return = replace(edit @follows_return, event is :key(:enter, _))
  not (followed_return and is_line_feed(event))
}

// Returns the key that the player pressed, or none for another kind of event, such as a paste.
pub fn key_of(event: Event) -> (Key, Mods)? {
  if is_line_feed(event) { return (:enter, :plain) }
  match event {
    :key(:char('h'), :ctrl) => (:backspace, :plain)
    :key(key, mods) => (key, mods)
    else => none
  }
}

fn is_line_feed(event: Event) -> Bool { event is :key(:char('j'), :ctrl) }
