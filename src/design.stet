// What the turner asks for, and the file that he writes it in.
import unicode
import ./blocks { Count }
import ./curve { Knot, Point }
import ./length { Length, Thickness, mm }
import ./recipes { Choice, Choices, Clash, Range, Recipe, Setting, decides }
import ./slices { Wall }

// A board with no thickness of its own has the design's. The name may be empty.
pub data Board { width: Thickness, thickness: Thickness? = none, name: Text = "" }

// A curve with no height could get no rings at all.
pub data Design {
  knots: List<Knot>,
  wall: Wall,
  blocks_per_ring: Count,
  board_thickness: Thickness,
  boards: List<Board>,
  kerf: Length,
  wood: Text? = none,
  choices: Choices = Choices(),
} where knots.any(knot => knot.at.height > 0)

// Rings count from 1.
pub fn Design.recipe(self, ring: Int) -> Recipe {
  // What a ring isn't given comes from the design's own lines.
  claim decides(@choices.all, ring, :thickness) or result.thickness == @board_thickness
  claim decides(@choices.all, ring, :form) or result.form == :blocks(@blocks_per_ring)
  claim decides(@choices.all, ring, :wood) or result.wood == @wood
  claim decides(@choices.all, ring, :edge) or result.edge is none

  @choices.recipe(ring, Recipe {
    thickness: @board_thickness,
    form: :blocks(@blocks_per_ring),
    wood: @wood,
  })
}

pub fn Design.thickness_of(self, board: Board) -> Thickness {
  board.thickness else @board_thickness
}

// Whether the design says anything that could make one ring differ from the next.
pub fn Design.is_ring_by_ring(self) -> Bool {
  @wood is not none
    or not @choices.all.is_empty()
    or @boards.any(board => board.thickness is not none)
}

const default_margin = 3000
const default_kerf = 3000

// The first word of a line.
table Keyword | expects: Str {
  wall        | "one length, from 0.1 to 10000 mm"
  margin      | "one length, from 0 to 10000 mm"
  blocks      | "one whole number, from 3 to 360"
  thickness   | "one length, from 0.1 to 10000 mm"
  kerf        | "one length, from 0 to 10000 mm"
  board       | "a width from 0.1 to 10000 mm, and then a name if you like"
  point       | "a radius and a height, each from 0 to 10000 mm"
  corner      | "a radius and a height, each from 0 to 10000 mm"
  wood        | "the name of a board"
  ring        | "a ring's number from 1 up, or a rising range such as 2-4, and then its settings"
}

pub type Problem =
  | unknown_keyword
  | bad_values(Keyword)
  | repeated(Keyword)
  | missing(Keyword)
  | unprintable_name
  | number_as_name
  | bad_board_thickness
  | x_as_name
  | grade_as_comment
  | unknown_wood(Text)
  | bad_setting
  | bad_edge
  | clash(Clash)
  | foot_off_the_ground
  | curve_goes_down
  | point_repeated
  | point_on_the_axis
  | no_height

// A problem with the design as a whole has no line.
pub data Invalid { line: Int?, problem: Problem }

pub fn Invalid.message(self) -> Text {
  reason: Text = match @problem {
    :unknown_keyword => "a line starts with one of: {Keyword.all.map(word => word.name).join(", ")}"
    :bad_values(keyword) => "{keyword.name} takes {keyword.expects}"
    :repeated(keyword) => "{keyword.name} was already given"
    :missing(keyword) => "the design needs a {keyword.name} line, with {keyword.expects}"
    :unprintable_name => "the board's name has a character that can't be printed"
    :number_as_name => "a name can't begin with a number: "
      + "a board takes one width, and each board needs its own line"
    :bad_board_thickness => "a board's thickness is from 0.1 to 10000 mm, as in 28x6"
    :x_as_name => "a name can't begin with the word x: write a size with no spaces, as in 28x6"
    :grade_as_comment => "# starts a comment, so it can't be part of a name: "
      + "write a grade as no. 2, or put a space after the # of a comment"
    :unknown_wood(name) => "no board is named \"{name}\""
    :bad_setting =>
      "a ring takes one or more of these settings: thickness, blocks, disc, wood, edge"
    :bad_edge => "edge takes one length, from 0.1 to 10000 mm"
    :clash(clash) if clash.aspect != clash.earlier_aspect => "ring {clash.ring} can't have both edge and disc, and was given one on line {clash.earlier_line}"
    :clash(clash) =>
      "ring {clash.ring} was already given {clash.aspect.wording}, on line {clash.earlier_line}"
    :foot_off_the_ground => "the curve starts at the edge of the foot, at height 0"
    :curve_goes_down => "the curve runs from foot to rim, so it can't go down"
    :point_repeated => "this point is the same as the one before"
    :point_on_the_axis => "only the first point can have a radius of 0"
    :no_height => "the curve needs a point at height 0, and at least one above it"
  }

  if @line is some(line) { "line {line}: {reason}" } else { reason }
}

// A wood's boards may be listed after the line that asks for it.
type WoodAsked { line: Int, name: Text }

// The lines that have been read so far.
type Draft {
  knots: List<Knot> = [],
  boards: List<Board> = [],
  wall: Thickness? = none,
  margin: Length? = none,
  blocks: Count? = none,
  thickness: Thickness? = none,
  kerf: Length? = none,
  wood: Text? = none,
  woods_asked: List<WoodAsked> = [],
  choices: Choices = Choices(),
}

pub fn parse(text: Str) -> Design {
  var draft = Draft {}
  with_line_feeds = text.trim_prefix("\u{feff}").replace("\r\n", "\n").replace("\r", "\n")
  for index, line in with_line_feeds.lines() {
    (content, comment) = line.cut('#')
    words = content.words().list()
    if words.is_empty() { continue }
    draft.add(index + 1, words[0], words[1..], comment) catch problem {
      fail Invalid { line: index + 1, problem }
    }
  }

  design = draft.finish() catch problem { fail Invalid { line: none, problem } }
  for asked in draft.woods_asked {
    if not design.boards.any(board => board.name == asked.name) {
      fail Invalid { line: asked.line, problem: :unknown_wood(asked.name) }
    }
  }

  design
}

fn Draft.add(edit self, line: Int, first_word: Str, values: [Str], comment: Str?) {
  keyword = Keyword.from_name(first_word) else fail Problem.unknown_keyword

  // Lumber is graded as in `pine #2`, which would be read as any other pine.
  if keyword is :board | :wood | :ring and comment?.get(0) is some('0'..='9') {
    fail Problem.grade_as_comment
  }

  match keyword {
    :wall => set_once(edit @wall, keyword, read_thickness(values))
    :margin => set_once(edit @margin, keyword, read_length(values))
    :blocks => set_once(edit @blocks, keyword, read_count(values))
    :thickness => set_once(edit @thickness, keyword, read_thickness(values))
    :kerf => set_once(edit @kerf, keyword, read_length(values))
    :wood => {
      name = @read_wood(line, values)
      set_once(edit @wood, keyword, name)
    }
    :ring => @add_choices(line, values)
    :board => @boards.push(read_board(values))
    :point | :corner => {
      at = read_point(values) else fail Problem.bad_values(keyword)
      @add_knot(Knot { at, is_corner: keyword is :corner })
    }
  }
}

fn set_once<T>(edit setting: T?, keyword: Keyword, take value: T?) {
  if setting is not none { fail Problem.repeated(keyword) }
  if value is none { fail Problem.bad_values(keyword) }
  setting = value
}

fn Draft.add_choices(edit self, line: Int, values: [Str]) {
  range = values.first() else fail Problem.bad_values(:ring)
  rings = read_range(range) else fail Problem.bad_values(:ring)
  var words = values[1..]
  loop {
    (setting, used) = @read_setting(line, words)
    @choices.add(Choice { line, rings, setting }) catch clash { fail Problem.clash(clash) }
    words = words[used..]
    if words.is_empty() { return }
  }
}

// Returns the first setting, and how many of the words it takes up.
fn Draft.read_setting(edit self, line: Int, words: [Str]) -> (Setting, Int) {
  name = words.first() else fail Problem.bad_setting
  values = words[1..]
  match name {
    "thickness" => {
      thickness = read_thickness(values.first_items(1)) else fail Problem.bad_values(:thickness)
      (:thickness(thickness), 2)
    }
    "blocks" => {
      count = read_count(values.first_items(1)) else fail Problem.bad_values(:blocks)
      (:form(:blocks(count)), 2)
    }
    "disc" => (:form(:disc), 1)
    "wood" => (:wood(@read_wood(line, values) else fail Problem.bad_values(:wood)), words.size)
    "edge" => (:edge(read_thickness(values.first_items(1)) else fail Problem.bad_edge), 2)
    else => fail Problem.bad_setting
  }
}

// Keeps the name with its line too, to be checked once all the boards are known.
fn Draft.read_wood(edit self, line: Int, words: [Str]) -> Text? {
  name = read_name(words)
  if name.is_empty() { return none }

  @woods_asked.push(WoodAsked { line, name })
  name
}

fn Draft.add_knot(edit self, knot: Knot) {
  if @knots.last() is some(previous) {
    if knot.at.height < previous.at.height { fail Problem.curve_goes_down }
    if knot.at == previous.at { fail Problem.point_repeated }
    if knot.at.radius == 0 { fail Problem.point_on_the_axis }
  } else if knot.at.height != 0 {
    fail Problem.foot_off_the_ground
  }

  @knots.push(knot)
}

fn Draft.finish(self) -> Design {
  if not @knots.any(knot => knot.at.height > 0) { fail Problem.no_height }
  if @boards.is_empty() { fail Problem.missing(:board) }

  thickness = @wall else fail Problem.missing(:wall)
  Design {
    knots: @knots,
    wall: Wall { thickness, margin: @margin else default_margin },
    blocks_per_ring: @blocks else fail Problem.missing(:blocks),
    board_thickness: @thickness else fail Problem.missing(:thickness),
    boards: @boards,
    kerf: @kerf else default_kerf,
    wood: @wood,
    choices: @choices,
  }
}

fn read_length(values: [Str]) -> Length? {
  [value] = values else return none
  length.read(value)
}

fn read_thickness(values: [Str]) -> Thickness? { Thickness.of(try read_length(values)) }

fn read_count(values: [Str]) -> Count? {
  [value] = values else return none
  Count.of(try value.to_int())
}

fn read_point(values: [Str]) -> Point? {
  [radius, height] = values else return none
  Point { radius: try length.read(radius), height: try length.read(height) }
}

// A number that is too large to hold still names a ring above the top one.
fn read_range(text: Str) -> Range? {
  (before_dash, after_dash) = text.cut('-')
  first = try before_dash.bytes.parse_size_clamped()
  last = try (after_dash else before_dash).bytes.parse_size_clamped()
  if 1 <= first <= last { Range { first, last } } else { none }
}

fn read_board(values: [Str]) -> Board {
  size = values.first() else fail Problem.bad_values(:board)
  (before_x, after_x) = size.cut('x')
  width = read_thickness([before_x]) else fail Problem.bad_values(:board)
  var board = Board { width, name: read_name(values[1..]) }
  if after_x is some(text) {
    thickness = read_thickness([text]) else fail Problem.bad_board_thickness
    board.thickness = thickness
  }

  check_name(board.name)
  board
}

// Names that differ only in their kinds of space or forms of accent look alike, so they're all read
// with plain spaces and in NFC. White space that can't be printed is kept, to be refused.
fn read_name(words: [Str]) -> Text {
  written = words.join(" ")
  parts = unicode.split_where(written, c => c.is_space() and not is_unprintable(c))
  unicode.nfc(parts.filter(part => not part.is_empty()).join(" "))
}

// A name that begins with a number is likely another board's width, or the rest of this one's, as
// in `board 1 1/2`, and one that begins with x is likely its thickness.
fn check_name(name: Str) {
  if name.char_list().any(c => is_unprintable(c)) { fail Problem.unprintable_name }

  word = name.words().first() else return
  if is_number(word) { fail Problem.number_as_name }
  if word == "x" { fail Problem.x_as_name }
}

fn is_number(word: Str) -> Bool {
  word[0].is_digit() and word.bytes.all(byte => byte is '0'..='9' | '.' | ',' | '/')
}

// A name is shown on a terminal, and in XML, which also forbids the last two.
fn is_unprintable(c: Char) -> Bool { c.is_unsafe_to_print() or c is '\u{fffe}' | '\u{ffff}' }
