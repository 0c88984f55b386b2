import ./pictures { garden_of }
import ./steering { word_of }

test "a route is spelled by its words, has no word twice, and covers most of the plot" {
  var rng = random.new(each(0..10))
  route = Plot { columns: 6, rows: 5, stones: 2, max_words: 6 }.find_route(edit rng)
  expect route.worm.body.map(segment => segment.letter) == route.words.flat_map(word => word)
  expect Set.of(route.words).size == route.words.size and route.words.size <= 6
  expect route.worm.body.size + 1 >= 23
}

test "only words that fit and aren't taken are picked" {
  var rng = random.new(1)
  worm = Worm.new(garden_of([">..", "##."]))
  picked = fitting_words(worm, [word_of("oat")], 99, edit rng)
  expect picked.sorted() == ["air", "ear", "eat", "oar"].map(text => word_of(text))
}

test "scattered stones are preferred to a heap" {
  var scattered = Worm.new(garden_of([">..", "..."])), heaped = copy scattered
  scattered.grow(word_of("atm"))
  heaped.grow(word_of("air"))
  expect clutter(scattered) < clutter(heaped)
}
