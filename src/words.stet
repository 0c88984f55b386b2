// The words that banks are drawn from. Changing them changes every garden.
import ./steering { Word, word_of }

const listed: Str = embed "words.txt"

pub const all: List<Word> = listed.words().map(text => word_of(text))
