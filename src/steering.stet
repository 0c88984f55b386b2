// How letters steer a line across a grid.

pub type Letter = u8 where 'a' <= it <= 'z'
pub type Word = List<Letter>

// Returns none unless the character is an English letter, of either case.
pub fn to_letter(char: Char) -> Letter? { Letter.of(Int(char.lower_ascii())) }

pub fn capitals(word: [Letter]) -> Text {
  var text = ""
  for letter in word { text.push(letter.upper_ascii()) }
  text
}

pub table Turn | arrow: Str {
  left         | "↰"
  ahead        | "↑"
  right        | "↱"
}

pub fn turn_for(letter: Letter) -> Turn {
  claim (result == :ahead) == "aeiou".bytes.has(letter)
  claim (result == :left) == "bcdfghjklm".bytes.has(letter)
  claim (result == :right) == "npqrstvwxyz".bytes.has(letter)

  match letter {
    'a' | 'e' | 'i' | 'o' | 'u' => :ahead
    'b'..='m' => :left
    else => :right
  }
}

expect to_letter('Q') == 'q' and to_letter('q') == 'q'
expect to_letter(each('1', ' ', '[', '`', 'é')) is none
expect capitals(['w', 'o', 'r', 'm']) == "WORM"
expect turn_for('m') == :left and turn_for('n') == :right and turn_for('y') == :right
