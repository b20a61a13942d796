// What can be wrong with a design file, and how the turner is told of it.
import ./recipes { Clash }

// The first word of a line.
pub table Keyword | expects: Str {
  wall            | "one length, from 0.1 to 10000 mm"
  margin          | "one length, from 0 to 10000 mm"
  blocks          | "one whole number, from 3 to 360"
  thickness       | "one length, from 0.1 to 10000 mm"
  kerf            | "one length, from 0 to 10000 mm"
  board           | "a width from 0.1 to 10000 mm, and then a name if you like"
  point           | "a radius and a height, each from 0 to 10000 mm"
  corner          | "a radius and a height, each from 0 to 10000 mm"
  wood            | "the name of a board"
  ring            | "a ring's number from 1 up, or a rising range such as 2-4, and then its settings"
}

pub type Problem =
  | unknown_keyword
  | bad_values(Keyword)
  | repeated(Keyword)
  | missing(Keyword)
  | unprintable_name
  | number_as_name
  | bad_board_thickness
  | x_as_name
  | grade_as_comment
  | unknown_wood(Text)
  | bad_setting
  | bad_edge
  | clash(Clash)
  | foot_off_the_ground
  | curve_goes_down
  | point_repeated
  | point_on_the_axis
  | no_height

// A problem with the design as a whole has no line.
pub data Invalid { line: Int?, problem: Problem }

pub fn Invalid.message(self) -> Text {
  reason: Text = match @problem {
    :unknown_keyword => "a line starts with one of: {Keyword.all.map(word => word.name).join(", ")}"
    :bad_values(keyword) => "{keyword.name} takes {keyword.expects}"
    :repeated(keyword) => "{keyword.name} was already given"
    :missing(keyword) => "the design needs a {keyword.name} line, with {keyword.expects}"
    :unprintable_name => "the board's name has a character that can't be printed"
    :number_as_name => "a name can't begin with a number: "
      + "a board takes one width, and each board needs its own line"
    :bad_board_thickness => "a board's thickness is from 0.1 to 10000 mm, as in 28x6"
    :x_as_name => "a name can't begin with the word x: write a size with no spaces, as in 28x6"
    :grade_as_comment => "# starts a comment, so it can't be part of a name: "
      + "write a grade as no. 2, or put a space after the # of a comment"
    :unknown_wood(name) => "no board is named \"{name}\""
    :bad_setting =>
      "a ring takes one or more of these settings: thickness, blocks, disc, wood, edge"
    :bad_edge => "edge takes one length, from 0.1 to 10000 mm"
    :clash(clash) => clash_message(clash)
    :foot_off_the_ground => "the curve starts at the edge of the foot, at height 0"
    :curve_goes_down => "the curve runs from foot to rim, so it can't go down"
    :point_repeated => "this point is the same as the one before"
    :point_on_the_axis => "only the first point can have a radius of 0"
    :no_height => "the curve needs a point at height 0, and at least one above it"
  }

  if @line is some(line) { "line {line}: {reason}" } else { reason }
}

fn clash_message(clash: Clash) -> Text {
  Clash { ring, conflict, earlier_line } = clash
  match conflict {
    :given_twice(aspect) => "ring {ring} was already given {aspect.wording}, on line {earlier_line}"
    :edge_on_disc =>
      "ring {ring} can't have both edge and disc, and was given one on line {earlier_line}"
  }
}
