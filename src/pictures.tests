// Lets tests draw their gardens.
import ./game { Game }
import ./garden { Garden, Ground }
import ./model { Model }
import ./steering { Heading, Pose, Spot, Word }

// A dot is soil, # is a stone, a letter is fixed, and one of ^ > v < is the burrow.
pub fn garden_of(picture: [Str]) -> Garden {
  var rows = List<List<Ground>>(), burrow: Pose? = none
  for row, line in picture {
    rows.push(line.char_list().map(char => ground_of(char)))
    for column, char in line.char_list() {
      if heading_of(char) is some(heading) { burrow = Pose { spot: Spot { column, row }, heading } }
    }
  }

  Garden { rows, burrow: burrow else panic("the picture has no burrow") }
}

pub fn game_of(picture: [Str], bank: Str) -> Game {
  Game.new(garden_of(picture), bank.words().map(text => steering.word_of(text)))
}

pub fn model_of(garden: Garden, bank: [Word]) -> Model {
  Model { picture: picture_of(garden), bank: bank.map(word => steering.capitals(word)) }
}

fn picture_of(garden: Garden) -> List<Text> {
  var picture = List<Text>()
  for row, grounds in garden.rows {
    var line = ""
    for column, ground in grounds {
      line.push(match ground {
        :soil if garden.burrow.spot == Spot { column, row } => "^>v<"[Int(garden.burrow.heading)]
        :soil => '.'
        :stone => '#'
        :fixed(letter) => letter.upper_ascii()
      })
    }

    picture.push(line)
  }

  picture
}

fn ground_of(char: Char) -> Ground {
  match char {
    '#' => :stone
    'A'..='Z' => :fixed(steering.to_letter(char) else panic("it's a letter"))
    else => :soil
  }
}

table heading_of(char: Char) -> Heading? {
  '^'  => :north
  '>'  => :east
  'v'  => :south
  '<'  => :west
  else => none
}
