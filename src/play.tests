// Presses keys on the real view and on the model, and compares the screen after each one.
import json
import random { Rng }
import ./app { App }
import ./model { Model }
import ./pictures { model_of }
import ./player { Player }
import ./progress { Progress }
import ./puzzle { Number }
import /test/keys {
  application_down, application_up, backspace, ctrl_g, ctrl_h, ctrl_r, ctrl_u, down, enter, escape,
  keypad_enter, line_feed, page_down, page_up, up,
}

// Terminals don't agree on what these keys send.
table Keyboard     | enter: Str        | backspace: Str | up: Str        | down: Str {
  usual            | enter             | backspace      | up             | down
  control_codes    | line_feed         | ctrl_h         | up             | down
  new_line_mode    | enter + line_feed | backspace      | up             | down
  application_mode | keypad_enter      | backspace      | application_up | application_down
}

// `others` has the models of the gardens that have been left.
type Match {
  player: Player,
  keyboard: Keyboard,
  number: Number,
  model: Model,
  others: Map<Number, Model> = Map(),
}

fn Match.new(number: Number, keyboard: Keyboard) -> Match {
  player = Player.new(number)
  Match { model: new_model(player.state.app), player, keyboard, number }
}

fn new_model(app: App) -> Model {
  model_of(app.visit.game.worm.garden, app.visit.game.bank).with_fewest()
}

fn Match.expect_after(edit self, keys: Str) { @expect_screen(@player.press(keys)) }

fn Match.expect_screen(self, screen: Str) {
  lines = screen.lines().map(line => line.trim())
  top = lines.find_where(line => line.starts_with("╭")) else panic("the fence has no top")
  bottom = lines.find_where(line => line.starts_with("╰")) else panic("the fence has no bottom")
  squares = @model.squares_left().with_noun("square", "squares")
  expect lines[top - 2] == "Words That Wriggle   Garden {@number}   {squares} left"
  expect lines[top - 1] == @model.score()
  expect lines[top + 1..bottom].map(line => "{line.split_text("│").list()[1]}") == @model.board()
  expect lines[bottom + 1] == @model.prompt()
  expect lines[bottom + 2] == @model.status()
  expect screen.contains("Ctrl-U") == not @model.offered.is_empty()
}

fn Match.type_text(edit self, text: Str) {
  @model.set_draft(@model.draft + text.upper_ascii())
  @expect_after(text)
}

fn Match.escape(edit self) {
  @model.set_draft("")
  @expect_after(escape)
}

fn Match.submit(edit self, key: Str) {
  if key == @keyboard.enter and @model.is_full() { return @go_to(@number + 1, key) }
  @model.enter()
  @expect_after(key)
}

fn Match.try_word(edit self, word: Str) {
  @escape()
  @type_text(word.lower_ascii())
  @submit(" ")
}

fn Match.go_to(edit self, number: Int, keys: Str) {
  screen = @player.press(keys)
  if number >= 1 {
    @model.leave()
    @others[@number] = @model
    @number = number
    @model = @others.get(number) else new_model(@player.state.app)
  }

  @expect_screen(screen)
}

fn Match.browse(edit self, is_down: Bool) {
  (bank, draft) = (@model.bank, @model.draft)
  @model.set_draft(
    if is_down {
      bank[bank.count(word => word <= draft) % bank.size]
    } else {
      bank[(bank.count(word => word < draft) + bank.size - 1) % bank.size]
    }
  )

  @expect_after(if is_down { @keyboard.down } else { @keyboard.up })
}

// The model can't say which hint is given, so this only follows it. hints.tests judges them.
fn Match.follow_hint(edit self) {
  if @model.is_full() { return @expect_after("?") }
  screen = @player.press("?")
  hint = screen.lines().map(line => line.trim()).first_where(line => line.starts_with("Hint: "))
    else panic("there's no hint")
  (@model.draft, @model.notice, @model.had_hint) = ("", hint, true)
  @expect_screen(screen)

  if hint.strip_prefix("Hint: try ") is some(rest) {
    word = rest.trim_suffix(".")
    expect @model.fitting_words().has(word)
    @try_word(word)
  } else {
    @backspace()
    @escape()
  }
}

fn Match.backspace(edit self) {
  @model.backspace()
  @expect_after(@keyboard.backspace)
}

// Goes up to garden 1 and then down, past keys that would change a worm, and leaves by Enter or
// Esc.
fn Match.use_map(edit self, steps_down: Size, is_going: Bool) {
  moves = @keyboard.up.repeat(Size(@number)) + @keyboard.down.repeat(steps_down)
  shown = @player.press("{ctrl_g}{moves}{@keyboard.backspace}{ctrl_u}{ctrl_r}a? ")
    .words()
    .list()
    .join(" ")

  var models = copy @others
  models[@number] = @model
  total = models.values().sum(model => model.best())
  expect shown.contains("Total: {total.with_noun("star", "stars")} ")
  expect shown.count(">") == 1 and shown.contains("> {1 + steps_down} ")
  for number in 1..=20 {
    stars = model.star_marks(models.get(number)?.best() else 0)
    is_waiting =
      models.get(number) is some(other) and not other.played.is_empty() and not other.is_full()
    expect shown.contains(" {number} {stars} ")
    expect shown.contains(" {number} {stars} worm waits") == is_waiting
  }

  if not is_going { return @expect_after(escape) }
  if 1 + steps_down == @number { return @expect_after(@keyboard.enter) }
  @go_to(1 + steps_down, @keyboard.enter)
}

// Only what's in the file's text is carried over.
fn Match.quit_and_start(edit self) {
  progress = json.decode_saved<Progress>(json.encode(@player.state.app.progress()))
  @player = Player.new(progress.garden, records: progress.records)
  @model.leave()
  @expect_after("")
}

type Action =
  | letter(u8)
  | bank_word(u8)
  | fitting_word(u8)
  | enter
  | space
  | backspace
  | escape
  | down
  | up
  | hint
  | restart
  | undo_restart
  | page_up
  | page_down
  | quit_and_start
  | map(steps_down: u8, is_going: Bool)

fn Match.act(edit self, action: Action) {
  match action {
    :letter(n) => @type_text("{Char('a' + n % 26)}")
    :bank_word(n) => @try_word(@model.bank[n % @model.bank.size])
    :fitting_word(n) => {
      fitting = @model.fitting_words()
      if not fitting.is_empty() { @try_word(fitting[n % fitting.size]) }
    }
    :enter => @submit(@keyboard.enter)
    :space => @submit(" ")
    :backspace => @backspace()
    :escape => @escape()
    :down => @browse(true)
    :up => @browse(false)
    :hint => @follow_hint()
    :restart => {
      @model.restart()
      @expect_after(ctrl_r)
    }
    :undo_restart => {
      @model.undo_restart()
      @expect_after(ctrl_u)
    }
    // A digit does nothing but end the run of page keys. A pause would also bring up flowers.
    :page_up => @go_to(@number - 1, "{page_up}0")
    :page_down => @go_to(@number + 1, "{page_down}0")
    :quit_and_start => @quit_and_start()
    :map(steps_down, is_going) => @use_map(steps_down % 3, is_going)
  }
}

type Actions = List<Action> where it.size <= 12

test "whatever is pressed, the screen shows what the model does" (
  keyboard: Keyboard,
  actions: Actions,
) {
  set_time_limit(120s)
  var game = Match.new(1, keyboard)
  for action in actions { game.act(action) }
}

// Generated runs seldom have a word, a restart and an undo in that order.
test "whatever is pressed between a restart and its undo, the screen shows what the model does" (
  before: Action,
  between: (Action, Action),
) {
  set_time_limit(120s)
  var game = Match.new(1, :usual)
  for action in [Action.fitting_word(0), before, :restart, between.0, between.1, :undo_restart] {
    game.act(action)
  }
}

// Generated runs are short and stay in the first gardens, so this one goes deep in every stage.
test "the screen shows what the model does, after wrong turns and all the way to a win" {
  set_time_limit(120s)
  number = each(1, 2, 4, 7, 10, 14, 18)
  var game = Match.new(number, each(Keyboard.all)), rng = random.new(number)
  game.expect_after("")
  for _ in 0..40 { game.act(some_action(edit rng)) }
  game.act(:map(0, false))
  game.act(:quit_and_start)
  while not game.model.is_full() { game.act(:hint) }
  for action in [
    Action.letter(0),
    :down,
    :space,
    :hint,
    :restart,
    :letter(0),
    :undo_restart,
    :enter,
    :quit_and_start,
    :page_up,
    :backspace,
    :enter,
  ] {
    game.act(action)
  }

  expect game.model.is_full() and game.number == number
  game.act(:map(1, true))
}

fn some_action(edit rng: Rng) -> Action {
  n = u8(rng.below(256))
  actions = [Action.letter(n), :bank_word(n), :fitting_word(n), :space, :backspace, :down, :up]
  actions[rng.below(actions.size)]
}
