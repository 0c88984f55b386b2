// How letters steer a line across a grid.

pub type Letter = u8 where 'a' <= it <= 'z'
pub type Word = List<Letter>

// Returns none unless the character is an English letter, of either case.
pub fn to_letter(char: Char) -> Letter? { Letter.of(Int(char.lower_ascii())) }

// For words that are written in the program itself.
pub fn word_of(text: Str) -> Word {
  text.char_list().map(char => to_letter(char) else panic("a word has only letters"))
}

pub spec fn spells(text: Str, word: [Letter]) -> Bool {
  text.size == word.size and every i in 0..word.size { text[i] - 'A' == word[i] - 'a' }
}

pub fn capitals(word: [Letter]) -> Text {
  claim spells(result, word)

  var text = ""
  for letter in word { text.push(letter.upper_ascii()) }
  text
}

pub table Turn | arrow: Str {
  left         | "↰"
  ahead        | "↑"
  right        | "↱"
}

pub fn turn_for(letter: Letter) -> Turn {
  claim (result == :ahead) == "aeiou".bytes.has(letter)
  claim (result == :left) == "bcdfghjklm".bytes.has(letter)
  claim (result == :right) == "npqrstvwxyz".bytes.has(letter)

  match letter {
    'a' | 'e' | 'i' | 'o' | 'u' => :ahead
    'b'..='m' => :left
    else => :right
  }
}

// Rows count downward, as on the screen.
pub data Spot { column: Int, row: Int }

pub table Heading | across: Int | down: Int | arrow: Str {
  north           | 0           | -1        | "↑"
  east            | 1           | 0         | "→"
  south           | 0           | 1         | "↓"
  west            | -1          | 0         | "←"
}

// The other claims take their steps from this table, so it has to move by just one square.
claim every heading: Heading { heading.across.abs() + heading.down.abs() == 1 }

pub fn Heading.turned(self, turn: Turn) -> Heading {
  // A turn rotates the direction of travel by a quarter, whichever way the worm faces.
  claim (result.across, result.down) == match turn {
    :ahead => (@across, @down)
    :left => (@down, -@across)
    :right => (-@down, @across)
  }

  match turn {
    :ahead => self
    :left => match self {
      :north => :west
      :west => :south
      :south => :east
      :east => :north
    }
    :right => match self {
      :north => :east
      :east => :south
      :south => :west
      :west => :north
    }
  }
}

pub fn Spot.toward(self, heading: Heading) -> Spot {
  Spot { column: @column + heading.across, row: @row + heading.down }
}

pub fn Spot.neighbors(self) -> List<Spot> { Heading.all.map(heading => @toward(heading)) }

// Where the worm's head is, and which way it faces.
pub data Pose { spot: Spot, heading: Heading }

// One square of the worm, and the letter that grew it.
pub data Segment { pose: Pose, letter: Letter }

// The segment is the next square along from `from`, after the turn that its letter calls for.
pub spec fn follows(segment: Segment, from: Pose) -> Bool {
  heading = from.heading.turned(turn_for(segment.letter))
  segment.pose.heading == heading
    and segment.pose.spot.column == from.spot.column + heading.across
    and segment.pose.spot.row == from.spot.row + heading.down
}

pub spec fn is_steered(segments: [Segment], start: Pose) -> Bool {
  every i in 0..segments.size {
    follows(segments[i], if i == 0 { start } else { segments[i - 1].pose })
  }
}

pub fn Pose.step(self, letter: Letter) -> Segment {
  heading = @heading.turned(turn_for(letter))
  Segment { pose: Pose { spot: @spot.toward(heading), heading }, letter }
}

// Returns the line that a word draws, whatever may be in its way.
pub fn trail(start: Pose, word: [Letter]) -> List<Segment> {
  claim result.size == word.size
  claim every i in 0..word.size { result[i].letter == word[i] }
  claim is_steered(result, start)

  var segments = List<Segment>(), pose = start
  for letter in word {
    segment = pose.step(letter)
    segments.push(segment)
    pose = segment.pose
  }

  segments
}

// Two lines from the same start are the same for as long as their letters are.
pub proof fn letters_fix_the_line(a: [Segment], b: [Segment], start: Pose, count: Int) {
  require is_steered(a, start), is_steered(b, start), 0 <= count <= a.size, count <= b.size
  require every i in 0..count { a[i].letter == b[i].letter }
  claim every i in 0..count { a[i] == b[i] }

  if count > 0 { letters_fix_the_line(a, b, start, count - 1) }
}
