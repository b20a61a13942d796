import sim
import ./length { mm }
import ./recipes { Recipe }
import ./samples { corner, knot }

const shortest = "wall 8\nblocks 12\nthickness 19\nboard 60\npoint 40 0\npoint 60 50\n"

test "every kind of line is read" {
  text = """
    # A comment, and then a blank line.

    wall 6.5
    margin 0
    blocks 16   # to each ring
    thickness 19.05
    kerf 2.4
    board 30
    board 45 black  walnut
    point 0 0
    corner 40 0
    point 60 50
    """
  expect parse(text) == Design {
    knots: [knot(0, 0), corner(40, 0), knot(60, 50)],
    wall: Wall { thickness: 6500, margin: 0 },
    blocks_per_ring: 16,
    board_thickness: 19_050,
    boards: [Board { width: 30_000 }, Board { width: 45_000, name: "black walnut" }],
    kerf: 2400,
  }
}

test "the margin and the kerf are 3 mm unless they're given" {
  expect parse(shortest).wall.margin == 3000 and parse(shortest).kerf == 3000
  expect parse("{shortest}margin 1").kerf == 3000 and parse("{shortest}kerf 1").wall.margin == 3000
}

test "a file from Windows reads the same" {
  expect parse("\u{feff}{shortest.replace("\n", "\r\n")}") == parse(shortest)
}

table Ending | text: Str {
  lf         | "\n"
  cr_lf      | "\r\n"
  cr         | "\r"
}

// How a line is saved: with a comment or not, and then with one or more line endings.
data LineEnd { has_comment: Bool, endings: Endings }
type Endings = List<Ending> where 1 <= it.size <= 3

test "any mix of line endings gives the same design, and the same line numbers" (
  ends: [LineEnd; 8],
) {
  var saved = "", plain = ""
  for index, line in "{shortest}board 90 oak\nring 1 wood oak".lines() {
    comment = if ends[index].has_comment { " # dry" } else { "" }
    saved.add("{line}{comment}")
    plain.add(line)
    for ending in ends[index].endings {
      if ending is :lf and saved.ends_with("\r") { saved.add(" ") }  // Or they'd be one ending.
      saved.add(ending.text)
      plain.add("\n")
    }
  }

  expect parse(saved) == parse(plain)
  expect problem_in("{saved}walls")
    == Invalid { line: plain.count("\n") + 1, problem: :unknown_keyword }
}

fn problem_in(text: Str) -> Invalid? {
  _ = parse(text) catch invalid { return invalid }
  none
}

test "a bad line is refused with its number" {
  cases: List<(Text, Problem)> = [
    ("walls 8", :unknown_keyword),
    ("wall 8", :repeated(:wall)),
    ("margin -1", :bad_values(:margin)),
    ("margin 1 2", :bad_values(:margin)),
    ("kerf", :bad_values(:kerf)),
    ("board", :bad_values(:board)),
    ("board 0 oak", :bad_values(:board)),
    ("board 30 oak\u{1b}", :unprintable_name),
    ("board 30 oak\u{ffff}", :unprintable_name),
    ("board 30\u{a0}oak", :bad_values(:board)),
    ("board x6", :bad_values(:board)),
    ("board box 40", :bad_values(:board)),
    ("board 28x", :bad_board_thickness),
    ("board 28x 6", :bad_board_thickness),
    ("board 28x0.099", :bad_board_thickness),
    ("board 28x6x900", :bad_board_thickness),
    ("board 28x6 40", :number_as_name),
    ("board 40 x", :x_as_name),
    ("board 40 x 6 padauk", :x_as_name),
    ("board 40 \u{a0}x\u{a0}6", :x_as_name),
    ("wood", :bad_values(:wood)),
    ("ring", :bad_values(:ring)),
    ("ring 2", :bad_setting),
    ("ring 2 height 6", :bad_setting),
    ("ring 2 thickness 6 7", :bad_setting),
    ("ring 2 - 4 thickness 6", :bad_setting),
    ("ring 2 thickness", :bad_values(:thickness)),
    ("ring 2 thickness 0.099", :bad_values(:thickness)),
    ("ring 2 thickness 10000.001", :bad_values(:thickness)),
    ("ring 2 blocks", :bad_values(:blocks)),
    ("ring 2 blocks 2", :bad_values(:blocks)),
    ("ring 2 blocks 361", :bad_values(:blocks)),
    ("ring 2 disc 12", :bad_setting),
    ("ring 2 wood", :bad_values(:wood)),
    ("ring 2 wood oak thickness 6", :unknown_wood("oak thickness 6")),
    ("edge 35", :unknown_keyword),
    ("ring 2 edge", :bad_edge),
    ("ring 2 edge 0.099", :bad_edge),
    ("ring 2 edge 35.0001", :bad_edge),
    ("ring 2 edge 10000.001", :bad_edge),
    ("ring 2 edge 35 36", :bad_setting),
    ("ring 2 wood oak edge 35", :unknown_wood("oak edge 35")),
    ("point 70", :bad_values(:point)),
    ("corner 70 10001", :bad_values(:corner)),
    ("point 70 49.999", :curve_goes_down),
    ("corner 60 50", :point_repeated),
    ("point 0 60", :point_on_the_axis),
  ]
  for (line, problem) in cases {
    expect problem_in("{shortest}{line}") == Invalid { line: 7, problem }
  }

  expect problem_in("point 40 1") == Invalid { line: 1, problem: :foot_off_the_ground }
  expect problem_in("wall 0") == Invalid { line: 1, problem: :bad_values(:wall) }
}

// A number as a turner might write one, such as 30, 19.5, 1,5 or 1/2.
data Numeral { first: Digit, rest: List<Mark> }
type Digit = Int where 0 <= it <= 9
type Mark = digit(Digit) | period | comma | slash

fn Numeral.text(self) -> Text {
  var text = "{@first}"
  for mark in @rest {
    match mark {
      :digit(digit) => text.add_int(digit)
      :period => text.add(".")
      :comma => text.add(",")
      :slash => text.add("/")
    }
  }

  text
}

// Text that was pasted in may have spaces that only look like plain ones.
table Gap  | text: Str {
  space    | " "
  tab      | "\t"
  no_break | "\u{a0}"
  thin     | "\u{2009}"
}

test "a number straight after a board's width is never taken for its name" (
  width: Dimension,
  number: Numeral,
  before: Gap,
  after: Gap,
) {
  line = "board {length.mm(width)} {before.text}{number.text()}"
  for ending in ["", "# oak", "{after.text}oak", "{after.text}50"] {
    expect problem_in("{shortest}{line}{ending}") is some(invalid) and invalid.line == 7
  }
}

table Line   | text: Str          | refuses_grade: Bool {
  board      | "board 90 pine"    | true
  bare_board | "\tboard 90"       | true
  wood       | "wood pine"        | true
  ring_wood  | "ring 2 wood pine" | true
  ring_disc  | "ring 2 disc"      | true
  margin     | "margin 6"         | false
  kerf       | "kerf 2"           | false
  point      | "point 70 60"      | false
  corner     | "corner 70 60"     | false
  blank      | ""                 | false
}

test "a comment that could be a grade is refused, and any other changes nothing" (
  line: Line,
  digit: Digit,
  rest: List<Char>,
) {
  (start, is_grade) = each(("", true), (" ", false), ("#", false), ("no. ", false), ("٢", false))
  var comment = "{each("", " ")}#{start}{digit}"
  for c in rest.filter(c => c is not '\n' | '\r') { comment.push_char(c) }

  bare = "{shortest}{line.text}"
  commented = "{bare}{comment}\nboard 30 pine"
  if is_grade and line.refuses_grade {
    expect problem_in(commented) is some(invalid)
      and invalid.line == 7
      and invalid.message().contains("no. 2")
  } else {
    expect parse(commented) == parse("{bare}\nboard 30 pine")
  }
}

test "a name that doesn't begin with a number is kept as it was written" (
  width: Dimension,
  number: Numeral,
) {
  digits = number.text()
  for name in ["oak {digits}", "{digits}x4 offcut", "{digits}-ply", "{digits}½", "/{digits}"] {
    expect parse("{shortest}board {length.mm(width)} {name}").boards
      == [Board { width: 60_000 }, Board { width, name }]
  }
}

test "a board may have a thickness of its own" (width: Dimension, thickness: Dimension) {
  name = each("", "padauk", "xylia", "box x")
  expect parse("{shortest}board {length.mm(width)}x{length.mm(thickness)} {name}").boards[1]
    == Board { width, thickness, name }
}

test "a wood is the whole name of a board, which may be listed later" {
  expect parse("wood red  oak # mine\n{shortest}board 30 red\toak").wood == "red oak"

  name = each("red", "oak", "Red oak", "red oak 2", "60")
  expect problem_in("wood {name}\n{shortest}board 30 red oak")
    == Invalid { line: 1, problem: :unknown_wood(name) }
}

// Each letter as it's shown, and two other ways to save it that Unicode calls the same.
table Letter  | shown: Str | split: Str                 | other: Str {
  plain       | "o"        | "o"                        | "o"
  capital     | "K"        | "K"                        | "\u{212a}"
  accent      | "\u{ea}"   | "e\u{302}"                 | "\u{ea}"
  ring        | "\u{c5}"   | "A\u{30a}"                 | "\u{212b}"
  two_accents | "\u{1ec7}" | "e\u{323}\u{302}"          | "e\u{302}\u{323}"
  hangul      | "\u{c194}" | "\u{1109}\u{1169}\u{11af}" | "\u{c18c}\u{11af}"
}

// Unicode's spaces, and the tab.
const spaces = " \t\u{a0}\u{1680}\u{2000}\u{2001}\u{2002}\u{2003}\u{2004}\u{2005}\u{2006}\u{2007}"
  + "\u{2008}\u{2009}\u{200a}\u{202f}\u{205f}\u{3000}"

type Word = List<Letter> where 1 <= it.size <= 3
type Words = List<Word> where 1 <= it.size <= 3

fn some_spaces(at_least: Int) -> Text {
  kinds = spaces.char_list()
  var text = ""
  for _ in 0..at_least + Sim.below(3) { text.push_char(kinds[Sim.below(kinds.size)]) }
  text
}

fn saved_any_way(name: Words) -> Text {
  var text = some_spaces(0)
  for index, word in name {
    if index > 0 { text.add(some_spaces(1)) }
    for letter in word {
      text.add([letter.shown, letter.split, letter.other][Sim.below(3)])
    }
  }

  text + some_spaces(0)
}

test "a name is read the same however its spaces and accents were saved" (name: Words) {
  shown = name.map(word => word.map(letter => letter.shown).join("")).join(" ")
  read = parse(
    "{shortest}board 30 {saved_any_way(name)}\nwood {saved_any_way(name)}\n"
      + "ring 1 wood {saved_any_way(name)}"
  )
  expect read.boards[1].name == shown and read.wood == shown
  expect read == parse("{shortest}board 30 {shown}\nwood {shown}\nring 1 wood {shown}")
}

test "spaces alone are no name" {
  expect parse("{shortest}board 30 {spaces}").boards[1] == Board { width: 30_000 }
  expect problem_in("{shortest}{each("wood", "ring 1 wood")} {spaces}")
    == Invalid { line: 7, problem: :bad_values(:wood) }
}

test "any other difference makes another name" {
  (listed, asked) = each(
    ("Maple", "maple"),
    ("ch\u{ea}ne", "chene"),
    ("\u{fb01}r", "fir"),
    ("red\u{200b}oak", "red oak"),
    ("red\u{200b}oak", "redoak"),
    ("red\u{a0}oak", "redoak"),
  )
  expect problem_in("{shortest}board 30 {listed}\nwood {asked}")
    == Invalid { line: 8, problem: :unknown_wood(asked) }
}

test "what can't be printed is refused, even if Unicode counts it as white space" {
  c = each("\u{b}", "\u{85}", "\u{2028}", "\u{2029}")
  name = each("{c}red oak", "red{c}oak", "red oak{c}")
  expect problem_in("{shortest}board 30 {name}") == Invalid { line: 7, problem: :unprintable_name }
  expect problem_in("{shortest}board 30 red oak\n{each("wood", "ring 1 wood")} {name}")
    == Invalid { line: 8, problem: :unknown_wood(name) }
}

test "a second wood line is refused, even if it agrees with the first" {
  expect problem_in("{shortest}board 30 oak\nwood oak\nwood oak")
    == Invalid { line: 9, problem: :repeated(:wood) }
}

test "a ring line starts with a number from 1, or a range that doesn't run backward" {
  rings = each("0", "0-2", "4-3", "-1", "+1", "2-", "1-2-3", "1.5", "1,2", "top")
  expect problem_in("ring {rings} thickness 6") == Invalid { line: 1, problem: :bad_values(:ring) }
}

test "several lines, anywhere, may speak of a ring, and the design gives the rest" {
  woods = "board 30 red oak\nboard 30 ash\nwood ash"
  read = parse(
    "ring 2-3 wood red oak\n{shortest}{woods}\nring 3-4 thickness 6\nring 5-5 blocks 3 thickness 7 wood red oak\nring 1-2 blocks 24"
  )
  expect List.filled_by(6, index => read.recipe(index + 1)) == [
    Recipe { thickness: 19_000, form: :blocks(24), wood: "ash" },
    Recipe { thickness: 19_000, form: :blocks(24), wood: "red oak" },
    Recipe { thickness: 6000, form: :blocks(12), wood: "red oak" },
    Recipe { thickness: 6000, form: :blocks(12), wood: "ash" },
    Recipe { thickness: 7000, form: :blocks(3), wood: "red oak" },
    Recipe { thickness: 19_000, form: :blocks(12), wood: "ash" },
  ]
}

test "a setting given twice for one ring is refused on the later line" {
  (lines, message) = each(
    (
      "ring 2-4 thickness 6\nring 4-5 thickness 6",
      "line 2: ring 4 was already given its thickness, on line 1",
    ),
    (
      "ring 3 wood oak\n\nring 1-9 wood ash",
      "line 3: ring 3 was already given its wood, on line 1",
    ),
    (
      "ring 1-2 blocks 16\nring 2 disc",
      "line 2: ring 2 was already given blocks or disc, on line 1",
    ),
    (
      "ring 2 disc\nring 1-2 blocks 16",
      "line 2: ring 2 was already given blocks or disc, on line 1",
    ),
    ("ring 1 disc disc", "line 1: ring 1 was already given blocks or disc, on line 1"),
    ("ring 1 thickness 6 thickness 7", "line 1: ring 1 was already given its thickness, on line 1"),
  )
  expect problem_in(lines)?.message() == message
}

test "a ring can't have both an edge and a disc, whichever comes first" {
  (lines, later) = each(
    ("ring 2 edge 35 disc", 1),
    ("ring 2 disc edge 35", 1),
    ("ring 1-3 edge 35\nring 2 disc", 2),
    ("ring 2 disc\nring 1-3 edge 35", 2),
  )
  expect problem_in(lines)?.message()
    == "line {later}: ring 2 can't have both edge and disc, and was given one on line 1"
}

test "an edge is read exactly, in any order with the other settings" (edge: Dimension) {
  given = "edge {mm(edge)}"
  settings = each(
    "{given} blocks 7 thickness 6",
    "blocks 7 {given} thickness 6",
    "thickness 6 blocks 7 {given}",
  )
  expect parse("{shortest}ring 1 disc\nring 2 {settings}").recipe(2)
    == Recipe { thickness: 6000, form: :blocks(7), wood: none, edge }
}

test "edge is listed among a ring's settings, and not among the keywords" {
  expect problem_in("ring 1")?.message()
    == "line 1: a ring takes one or more of these settings: thickness, blocks, disc, wood, edge"
  expect problem_in("edge 35")?.message()
    == "line 1: a line starts with one of: "
      + "wall, margin, blocks, thickness, kerf, board, point, corner, wood, ring"
}

test "a ring has a whole number of blocks, from 3 to 360" {
  expect problem_in("blocks {each("2", "361", "12.5", "-12")}")
    == Invalid { line: 1, problem: :bad_values(:blocks) }
}

test "a line that's needed can't be left out" {
  keyword = each(Keyword.wall, :blocks, :thickness, :board)
  expect problem_in(shortest.replace(keyword.name, "#"))
    == Invalid { line: none, problem: :missing(keyword) }
}

test "a bowl has some height" {
  expect problem_in(each("", "point 40 0", "point 40 0\npoint 50 0"))
    == Invalid { line: none, problem: :no_height }
}

test "damaged text is read or refused, and never crashes" (position: u16, inserted: Text) {
  at = Int(position) % shortest.size
  _ = problem_in("{shortest[..at]}{inserted}{shortest[at..]}")
}
