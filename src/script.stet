// Reads a script, which sets up an exhibit and then works its crank. README.md gives the language.
import ./block { Settings }
import ./drum { max_turn, min_turn }
import ./exhibit { Action, Exhibit }
import ./ground { Ground, height_after, max_height, rate_after }
import ./pendulum { max_period, min_period }
import ./quantity { Measure, UnitSize }
import ./stepping { place_after, time_after }
import ./tower { Design, max_limit, min_limit }
import ./trench { Trench, max_resolution }
import ./units { Position, Ticks, max_ticks, track_length, year }

// This is only here so that a slip of the finger doesn't use up all of the memory.
const max_blocks = 1_000_000

pub data Mistake { line: Int, message: Text }

pub fn parse(bytes: [u8]) -> Exhibit fails Mistake {
  claim if succeeds { result.is_placed() and not result.blocks.is_empty() }
  claim if succeeds { result.lines.size == result.actions.size }
  claim if succeeds { time_after(result.actions, result.actions.size) <= max_ticks }

  var draft = Draft {}

  // A line ends with LF, CR LF or a lone CR, as it does in an editor.
  plain = (bytes.strip_prefix(byte_order_mark) else bytes).replace("\r\n", "\n").replace("\r", "\n")
  for index, source in plain.lines() {
    number = index + 1
    text = source.utf8() else fail Mistake { line: number, message: "this line isn't UTF-8 text" }
    var line = Line { number, words: text.cut('#').0.words().list() }
    if line.next() is some(command) { draft.read(command, edit line) }
  }

  if draft.exhibit.blocks.is_empty() { fail Mistake { line: 1, message: needs_blocks } }
  if draft.exhibit.pens.is_empty() { draft.exhibit.pens = [(draft.exhibit.blocks.size - 1) / 2] }
  draft.exhibit
}

// Some editors on Windows begin a file with this.
const byte_order_mark = "\u{feff}"

const needs_blocks = "a script has to begin with its row of blocks, as in: blocks 8"

table Command | is_setup: Bool {
  blocks      | true
  block       | true
  tower       | true
  pen         | true
  drum        | true
  trench      | true
  crank       | false
  wait        | false
  rebuild     | false
  sediment    | false
  erode       | false
}

// The exhibit so far, and where its actions leave the crank, the clock and the ground.
type Draft {
  exhibit: Exhibit = Exhibit { blocks: [] },
  tower_names: Set<Text> = Set(),
  crank: Position = 0,
  ticks: Ticks = 0,
  ground: Ground = Ground {},
}
  claim @exhibit.is_placed() and @exhibit.lines.size == @exhibit.actions.size
  claim @crank == place_after(@exhibit.actions, @exhibit.actions.size)
  claim @ticks == time_after(@exhibit.actions, @exhibit.actions.size)
  claim @ground.height == height_after(@exhibit.actions, @exhibit.actions.size)
  claim @ground.rate == rate_after(@exhibit.actions, @exhibit.actions.size)

fn Draft.read(edit self, word: Str, edit line: Line) {
  command = Command.from_name(word)
    else fail line.unexpected(one_of(Command.all.map(command => command.name)), word)
  if command is not :blocks and @exhibit.blocks.is_empty() { fail line.mistake(needs_blocks) }
  if command.is_setup and not @exhibit.actions.is_empty() {
    fail line.mistake("the exhibit has to be set up before it runs, so move this line up")
  }

  match command {
    :blocks => @read_row(edit line)
    :block => @read_block_changes(edit line)
    :tower => @read_tower(edit line)
    :pen => {
      place = @read_place(edit line)
      @exhibit.pens.push(place)
    }
    :trench => @read_trench(edit line)
    :drum => @exhibit.drum_turn = line.amount("a turn of the drum", :time, min_turn, max_turn)
    :rebuild => @add_action(line, :rebuild)
    :crank => @read_crank(edit line)
    :wait => {
      duration = line.amount("the wait", :time, 1, max_ticks)
      @add_leg(line, 0, duration)
    }
    :sediment => {
      speed = line.speed(0, max_height)
      @add_action(line, :sediment(i128(speed.length) * (year / speed.period)))
    }
    :erode => {
      depth = line.amount("the erosion", :length, 1, max_height)
      @add_action(line, :erode(depth))
    }
  }

  if line.next() is some(extra) { fail line.unexpected("the end of the line", extra) }
}

fn Draft.read_row(edit self, edit line: Line) {
  if not @exhibit.blocks.is_empty() { fail line.mistake("there's already a row of blocks") }
  count = line.amount("the number of blocks", :count, 1, max_blocks)
  @exhibit.blocks = List.filled(count, Settings {})
  read_settings(edit line, edit @exhibit.blocks[..])
}

fn Draft.read_block_changes(edit self, edit line: Line) {
  (from, to) = line.word("a block, such as 3, or a run of them, such as 3-5").cut('-')
  first = @block_named(line, from)
  last = @block_named(line, to else from)
  if last < first {
    fail line.mistake("a run of blocks has to go upward, as 3-5 does")
  }

  read_settings(edit line, edit @exhibit.blocks[first..last + 1])
}

fn Draft.block_named(self, line: Line, word: Str) -> Size {
  line.amount_in(word, "the block", :count, 1, @exhibit.blocks.size) - 1
}

fn read_settings(edit line: Line, edit blocks: [Settings]) {
  while line.next() is some(name) {
    match name {
      "mass" => {
        mass = line.amount(name, :mass, block.min_mass, block.max_mass)
        for edit settings in blocks { settings.mass = mass }
      }
      "spring" => {
        spring = line.amount(name, :stiffness, 0, block.max_stiffness)
        for edit settings in blocks { settings.spring = spring }
      }
      "link" => {
        link = line.amount(name, :stiffness, 0, block.max_stiffness)
        for edit settings in blocks { settings.link = link }
      }
      "grip" => {
        grip = line.amount(name, :force, block.min_grip, block.max_grip)
        for edit settings in blocks { settings.grip = grip }
      }
      "sliding" => {
        sliding = line.amount(name, :share, block.min_sliding, block.max_sliding)
        for edit settings in blocks { settings.sliding = sliding }
      }
      else => fail line.unexpected("mass, spring, link, grip or sliding", name)
    }
  }
}

// Reads a place, such as "on 3".
fn Draft.read_place(self, edit line: Line) -> Size {
  wanted = "a place, such as: on 3"
  word = line.word(wanted)
  if word != "on" { fail line.unexpected(wanted, word) }
  number = line.word("a block, such as 3")
  @block_named(line, number)
}

fn Draft.read_tower(edit self, edit line: Line) {
  name = line.word("a name for the tower")
  if name.chars.any(c => c.is_unsafe_to_print()) { fail line.mistake("that name can't be printed") }
  if @tower_names.has(name) { fail line.mistake("there's already a tower called {name}") }

  var design = Design { name, block: @read_place(edit line) }
  while line.next() is some(word) {
    match word {
      "period" => design.period = line.amount(word, :time, min_period, max_period)
      "damping" => design.damping = line.amount(word, :share, 1, 100)
      "limit" => design.limit = line.amount(word, :length, min_limit, max_limit)
      else => fail line.unexpected("period, damping or limit", word)
    }
  }

  @tower_names.add(name)
  @exhibit.towers.push(design)
}

fn Draft.read_trench(edit self, edit line: Line) {
  var trench = Trench { block: @read_place(edit line) }
  while line.next() is some(word) {
    match word {
      "bed" => trench.thinnest_bed = line.amount(word, :length, 0, max_resolution)
      "sees" => trench.sees = line.amount(word, :length, 0, max_resolution)
      else => fail line.unexpected("bed or sees", word)
    }
  }

  @exhibit.trenches.push(trench)
}

fn Draft.read_crank(edit self, edit line: Line) {
  distance = line.amount("the distance", :length, -2 * track_length, 2 * track_length)
  if distance == 0 { fail line.mistake("to hold the crank still, use wait") }
  duration = match line.word("over or at") {
    "over" => line.amount("the time", :time, 1, max_ticks)
    "at" => read_time_at_speed(edit line, distance.abs())
    other => fail line.unexpected("over or at", other)
  }

  @add_leg(line, distance, duration)
}

// Rounds up to a whole tick, so that the crank is never faster than the script says.
fn read_time_at_speed(edit line: Line, distance: Int) -> Int {
  speed = line.speed(1, track_length)
  distance.mul_div(speed.period, speed.length, :up) else fail line.too_long()
}

fn Draft.add_leg(edit self, line: Line, distance: Int, duration: Int) {
  // The leg goes that far from where the last one ended, and only the limits refuse it.
  claim fails
    == ((old @crank + distance).abs() > track_length
      or old @ticks + duration > max_ticks
      or old @ground.height + old @ground.rate * duration > max_height * year)
  claim if succeeds {
    @crank == old @crank + distance
      and @exhibit.actions == old @exhibit.actions + [:leg(@crank, duration)]
  }

  to = Position.of(@crank + distance)
    else fail line.mistake("the crank would leave the track, which runs 1000km each way")
  if duration > max_ticks - @ticks { fail line.too_long() }
  @add_action(line, :leg(to, duration))
}

fn Draft.add_action(edit self, line: Line, action: Action) {
  proved require if action is :leg(_, duration) { @ticks + duration <= max_ticks }

  @ground = @ground.after(action) else fail line.mistake("the ground would rise past 1000km")
  if action is :leg(to, duration) {
    @crank = to
    @ticks += duration
  }

  @exhibit.add_action(action, line.number)
}

// The words of one line, and how many have been read.
type Line { number: Int, words: List<Str>, used: Size = 0 }

fn Line.next(edit self) -> Text? {
  word: Text = try @words.get(@used)
  @used += 1
  word
}

fn Line.word(edit self, wanted: Str) -> Text {
  @next() else fail @mistake("expected {wanted}, but the line ended")
}

fn Line.amount(edit self, name: Str, measure: Measure, low: Int, high: Int) -> Int {
  word = @word(measure.example)
  @amount_in(word, name, measure, low, high)
}

fn Line.amount_in(self, word: Str, name: Str, measure: Measure, low: Int, high: Int) -> Int {
  claim if succeeds { low <= result <= high }

  amount = quantity.parse(measure, word) catch reason {
    fail match reason {
      :malformed => @unexpected(measure.example, word)
      :too_fine => @mistake("{word} is finer than the machine can measure")
      :too_large => @out_of_range(name, measure, low, high)
    }
  }

  if amount < low or amount > high { fail @out_of_range(name, measure, low, high) }
  amount
}

data Speed { length: Int, period: UnitSize }

// Reads a speed whose length is from `low` to `high`.
fn Line.speed(edit self, low: Int, high: Int) -> Speed {
  claim if succeeds { low <= result.length <= high }

  example = "a speed, such as 2mm/s or 27mm/y"
  word = @word(example)
  (length, some(symbol)) = word.cut('/') else fail @unexpected(example, word)
  period = quantity.unit_size(:time, symbol) else fail @unexpected(example, word)
  Speed { length: @amount_in(length, "the speed's length", :length, low, high), period }
}

fn Line.mistake(self, message: Str) -> Mistake { Mistake { line: @number, message } }

fn Line.unexpected(self, wanted: Str, found: Str) -> Mistake {
  @mistake("expected {wanted}, but found '{found}'")
}

fn Line.out_of_range(self, name: Str, measure: Measure, low: Int, high: Int) -> Mistake {
  from = quantity.format(measure, low)
  @mistake("{name} has to be from {from} to {quantity.format(measure, high)}")
}

fn Line.too_long(self) -> Mistake { @mistake("the script would last over 100 million years") }

fn one_of(names: [Str]) -> Text {
  "{names[..names.size - 1].join(", ")} or {names[names.size - 1]}"
}
