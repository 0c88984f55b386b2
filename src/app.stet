// The state of the interface, and what the player can do to it.
import ./steering { Letter, Word }

// `draft` is the word that's being typed.
pub type App { pub readonly draft: Word = [] }

pub fn App.new() -> App { App {} }

pub fn App.type_letter(edit self, letter: Letter) { @draft.push(letter) }

pub fn App.erase(edit self) { _ = @draft.pop() }

pub fn App.clear_draft(edit self) { @draft.clear() }
