import ./pictures { game_of }
import ./steering { word_of }

fn drawn(played: [Str], draft: Str) -> Text {
  var game = game_of([">..", "#T.", "..."], "air an")
  for text in played { game.play(word_of(text)) }
  draw(game, word_of(draft)).text().trim_end()
}

test "a new garden shows its ground, and which way the worm faces" {
  expect drawn([], "") == """
    ╭─────────────────╮
    │                 │
    │   ● →  ·    ·   │
    │                 │
    │  ▟█▙  [T]   ·   │
    │                 │
    │   ·    ·    ·   │
    │                 │
    ╰─────────────────╯
    """
}

test "the ghost carries on from the worm's head" {
  expect drawn(["air"], "ant") == """
    ╭─────────────────╮
    │                 │
    │   ● ██ A ██ I   │
    │        ↑   ███  │
    │  ▟█▙  ░T░   R   │
    │       ░░░  ░░░  │
    │   ·   ░N░░░░A░  │
    │                 │
    ╰─────────────────╯
    """
}

test "a cross marks where the ghost is stopped, and the obstacle stays in view" {
  expect drawn([], "anti") == """
    ╭─────────────────╮
    │                 │
    │   ● ░░░A░   ·   │
    │        ✗        │
    │  ▟█▙  [T]   ·   │
    │                 │
    │   ·    ·    ·   │
    │                 │
    ╰─────────────────╯
    """
}
