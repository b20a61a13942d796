// Reads a design from its file, a line at a time.
import ./blocks { Count }
import ./curve { Knot, Point }
import ./design { Board, Design }
import ./length { Dimension, Length }
import ./names
import ./problems { Invalid, Keyword, Problem }
import ./recipes { Choice, Choices, Range, Setting }
import ./slices { Wall }

const default_margin = 3000
const default_kerf = 3000

// A wood's boards may be listed after the line that asks for it.
type WoodAsked { line: Int, name: Text }

// The lines that have been read so far.
type Draft {
  knots: List<Knot> = [],
  boards: List<Board> = [],
  wall: Dimension? = none,
  margin: Length? = none,
  blocks: Count? = none,
  thickness: Dimension? = none,
  kerf: Length? = none,
  wood: Text? = none,
  woods_asked: List<WoodAsked> = [],
  choices: Choices = Choices(),
}

pub fn parse(text: Str) -> Design {
  var draft = Draft {}
  with_line_feeds = text.trim_prefix("\u{feff}").replace("\r\n", "\n").replace("\r", "\n")
  for index, line in with_line_feeds.lines() {
    (content, comment) = line.cut('#')
    words = content.words().list()
    if words.is_empty() { continue }
    draft.add(index + 1, words[0], words[1..], comment) catch problem {
      fail Invalid { line: index + 1, problem }
    }
  }

  wanted = draft.finish() catch problem { fail Invalid { line: none, problem } }
  for asked in draft.woods_asked {
    if not wanted.boards.any(board => board.name == asked.name) {
      fail Invalid { line: asked.line, problem: :unknown_wood(asked.name) }
    }
  }

  wanted
}

fn Draft.add(edit self, line: Int, first_word: Str, values: [Str], comment: Str?) {
  keyword = Keyword.from_name(first_word) else fail Problem.unknown_keyword

  // Lumber is graded as in `pine #2`, which would be read as any other pine.
  if keyword is :board | :wood | :ring and comment?.get(0) is some('0'..='9') {
    fail Problem.grade_as_comment
  }

  match keyword {
    :wall => set_once(edit @wall, keyword, read_dimension(values))
    :margin => set_once(edit @margin, keyword, read_length(values))
    :blocks => set_once(edit @blocks, keyword, read_count(values))
    :thickness => set_once(edit @thickness, keyword, read_dimension(values))
    :kerf => set_once(edit @kerf, keyword, read_length(values))
    :wood => {
      name = @read_wood(line, values)
      set_once(edit @wood, keyword, name)
    }
    :ring => @add_choices(line, values)
    :board => @boards.push(read_board(values))
    :point | :corner => {
      at = read_point(values) else fail Problem.bad_values(keyword)
      @add_knot(Knot { at, is_corner: keyword is :corner })
    }
  }
}

fn set_once<T>(edit setting: T?, keyword: Keyword, take value: T?) {
  if setting is not none { fail Problem.repeated(keyword) }
  if value is none { fail Problem.bad_values(keyword) }
  setting = value
}

fn Draft.add_choices(edit self, line: Int, values: [Str]) {
  range = values.first() else fail Problem.bad_values(:ring)
  rings = read_range(range) else fail Problem.bad_values(:ring)
  var words = values[1..]
  loop {
    (setting, used) = @read_setting(line, words)
    @choices.add(Choice { line, rings, setting }) catch clash { fail Problem.clash(clash) }
    words = words[used..]
    if words.is_empty() { return }
  }
}

// Returns the first setting, and how many of the words it takes up.
fn Draft.read_setting(edit self, line: Int, words: [Str]) -> (Setting, Int) {
  name = words.first() else fail Problem.bad_setting
  values = words[1..]
  match name {
    "thickness" => {
      thickness = read_dimension(values.first_items(1)) else fail Problem.bad_values(:thickness)
      (:thickness(thickness), 2)
    }
    "blocks" => {
      count = read_count(values.first_items(1)) else fail Problem.bad_values(:blocks)
      (:form(:blocks(count)), 2)
    }
    "disc" => (:form(:disc), 1)
    "wood" => (:wood(@read_wood(line, values) else fail Problem.bad_values(:wood)), words.size)
    "edge" => (:edge(read_dimension(values.first_items(1)) else fail Problem.bad_edge), 2)
    else => fail Problem.bad_setting
  }
}

// Keeps the name with its line too, to be checked once all the boards are known.
fn Draft.read_wood(edit self, line: Int, words: [Str]) -> Text? {
  name = names.read(words)
  if name.is_empty() { return none }

  @woods_asked.push(WoodAsked { line, name })
  name
}

fn Draft.add_knot(edit self, knot: Knot) {
  if @knots.last() is some(previous) {
    if knot.at.height < previous.at.height { fail Problem.curve_goes_down }
    if knot.at == previous.at { fail Problem.point_repeated }
    if knot.at.radius == 0 { fail Problem.point_on_the_axis }
  } else if knot.at.height != 0 {
    fail Problem.foot_off_the_ground
  }

  @knots.push(knot)
}

fn Draft.finish(self) -> Design {
  if not @knots.any(knot => knot.at.height > 0) { fail Problem.no_height }
  if @boards.is_empty() { fail Problem.missing(:board) }

  thickness = @wall else fail Problem.missing(:wall)
  Design {
    knots: @knots,
    wall: Wall { thickness, margin: @margin else default_margin },
    blocks_per_ring: @blocks else fail Problem.missing(:blocks),
    board_thickness: @thickness else fail Problem.missing(:thickness),
    boards: @boards,
    kerf: @kerf else default_kerf,
    wood: @wood,
    choices: @choices,
  }
}

fn read_length(values: [Str]) -> Length? {
  [value] = values else return none
  length.read(value)
}

fn read_dimension(values: [Str]) -> Dimension? { Dimension.of(try read_length(values)) }

fn read_count(values: [Str]) -> Count? {
  [value] = values else return none
  Count.of(try value.to_int())
}

fn read_point(values: [Str]) -> Point? {
  [radius, height] = values else return none
  Point { radius: try length.read(radius), height: try length.read(height) }
}

// A number that is too large to hold still names a ring above the top one.
fn read_range(text: Str) -> Range? {
  (before_dash, after_dash) = text.cut('-')
  first = try before_dash.bytes.parse_size_clamped()
  last = try (after_dash else before_dash).bytes.parse_size_clamped()
  if 1 <= first <= last { Range { first, last } } else { none }
}

fn read_board(values: [Str]) -> Board {
  size = values.first() else fail Problem.bad_values(:board)
  (before_x, after_x) = size.cut('x')
  width = read_dimension([before_x]) else fail Problem.bad_values(:board)
  var board = Board { width, name: names.read(values[1..]) }
  if after_x is some(text) {
    thickness = read_dimension([text]) else fail Problem.bad_board_thickness
    board.thickness = thickness
  }

  names.check(board.name)
  board
}
