// Prints an SVG file on imaginary paper, so that tests can measure what a turner would. It panics
// at any tag, attribute or transform that it doesn't know, since that might move or hide a shape.

// In micrometers, rightward and downward.
pub data Place { x: F64, y: F64 }

pub fn Place.distance(self, other: Place) -> F64 { (@x - other.x).hypot(@y - other.y) }

pub fn Place.angle_around(self, center: Place) -> F64 { (@y - center.y).atan2(@x - center.x) }

pub fn Place.moved(self, x: Int, y: Int) -> Place { Place { x: @x + F64(x), y: @y + F64(y) } }

pub fn Place.is_at(self, other: Place) -> Bool { @distance(other) < 0.01 }

// Each part of a path is a shape of its own: an outline if it's closed, and otherwise a line.
pub type Kind = rect | polygon | outline | line | circle | text

// A circle's points are its center, and then its right, bottom, left and top.
pub data Shape { kind: Kind, points: List<Place>, class: Text, stroke: Text, words: Text }

pub fn Shape.is_circle(self, center: Place, radius: F64) -> Bool {
  @kind is :circle
    and @points[0].is_at(center)
    and @points[1..].all(point => (point.distance(center) - radius).abs() < 0.51)
}

// How long a line of 3.5 mm text is in Helvetica or Arial, at the most.
pub fn Shape.text_length(self) -> F64 { 3.5 * F64(@words.char_list().sum(c => char_width(c))) }

// In thousandths of the font's size.
table char_width(c: Char) -> Int {
  'm' or 'w' or 'M' or 'W' or '%' or '@' => 1015
  'A'..='Z' or '&'                       => 778
  '+' or '<'..='>' or '~'                => 584
  ' '..='}'                              => 556
  else                                   => 1100
}

pub data Paper { width: F64, height: F64, shapes: List<Shape> }

pub fn Paper.all(self, kind: Kind) -> List<Shape> { @shapes.filter(shape => shape.kind == kind) }

// Nothing is within 5 mm of an edge, where a printer might cut it off.
pub fn Paper.holds_everything(self) -> Bool {
  @shapes.all(shape => shape.points.all(point => {
    5000.0 <= point.x <= @width - 5000.0 and 5000.0 <= point.y <= @height - 5000.0
  }))
}

// The last lines are a level one of 100 mm, and a tick at every 10 mm of it.
pub fn Paper.has_ruler(self) -> Bool {
  lines = @all(:line)
  ruler = lines.last_items(12)
  start = ruler[0].points[0]
  for index, tick in ruler[1..] {
    if not tick.points[0].is_at(start.moved(index * 10_000, 0)) { return false }
  }

  ruler[0].points[1].is_at(start.moved(100_000, 0))
}

pub fn print(svg: Str) -> Paper {
  tags = svg.split('<').list()[1..].map(source => read_tag(source))
  root = tags[0]
  (width, height) = (real_length(root.get("width")), real_length(root.get("height")))
  view = root.get("viewBox").words().map(word => units(word))
  if root.name != "svg" or view[0] != 0.0 or view[1] != 0.0 { panic("an unexpected root") }

  var shapes = List<Shape>()
  end = draw(tags, 0, Pen { across: width / view[2], down: height / view[3] }, edit shapes)
  if end != tags.size { panic("something follows the root") }
  Paper { width, height, shapes }
}

fn number(text: Str) -> F64 { text.to_float() else panic("{text} isn't a number") }

fn units(text: Str) -> F64 { 1000.0 * number(text) }

fn real_length(text: Str) -> F64 {
  units(text.strip_suffix("mm") else panic("{text} isn't in mm"))
}

data Tag { name: Text, attributes: Map<Text, Text>, is_empty: Bool, words: Text }

fn Tag.get(self, name: Str, otherwise: Str = "") -> Text {
  if @attributes.get(name) is some(value) { value } else { otherwise }
}

fn Tag.length(self, name: Str) -> F64 { units(@get(name, "0")) }

const known_attributes = """
  xmlns viewBox width height x y r d points transform id href class fill fill-opacity stroke
  stroke-width stroke-dasharray stroke-linejoin font-family font-size font-weight text-anchor
  """

fn read_tag(source: Str) -> Tag {
  (inside, some(words)) = source.cut('>') else panic("a tag isn't closed")
  (name, rest) = inside.cut(' ')
  parts = (rest else "").split('"').list()
  var attributes = Map<Text, Text>()
  for index in 0..parts.size / 2 {
    key = parts[2 * index].trim().trim_suffix("=")
    if not known_attributes.words().has(key) { panic("an unknown attribute, {key}") }
    attributes[key] = parts[2 * index + 1]
  }

  Tag { name, attributes, is_empty: inside.ends_with("/"), words: unescaped(words) }
}

fn unescaped(text: Str) -> Text {
  text
    .replace("&lt;", "<")
    .replace("&gt;", ">")
    .replace("&quot;", "\"")
    .replace("&#39;", "'")
    .replace("&amp;", "&")
}

// What an element inherits from those around it.
data Pen {
  across: F64,
  down: F64,
  origin: Place = Place { x: 0.0, y: 0.0 },
  stroke: Text = "",
  is_copying: Bool = false,
}

fn Pen.at(self, x: F64, y: F64) -> Place {
  Place { x: @origin.x + @across * x, y: @origin.y + @down * y }
}

fn Pen.inside(self, tag: Tag) -> Pen {
  var pen = Pen { ..self, stroke: tag.get("stroke", @stroke) }
  transform = tag.get("transform")
  for step in transform.split(')') {
    (name, some(arguments)) = step.trim().cut('(') else continue
    values = arguments.words().list()
    match name {
      "translate" => pen.origin = pen.at(units(values[0]), units(values[1]))
      "scale" => {
        pen.across *= number(values[0])
        pen.down *= number(values[values.size - 1])
      }
      else => panic("an unknown transform, {name}")
    }
  }

  pen
}

// Draws the element that starts at `tags[start]`, and returns the position after its end.
fn draw(tags: [Tag], start: Int, outside: Pen, edit shapes: List<Shape>) -> Int {
  tag = tags[start]
  pen = outside.inside(tag)
  match tag.name {
    "svg" if start == 0 => {}
    "g" | "title" => {}
    "rect" if shapes.is_empty() and tag.get("width") == "100%" => {}  // The background.
    "use" => {
      used =
        tags.find_where(each => "#{each.get("id")}" == tag.get("href")) else panic("no such id")
      if pen.is_copying { panic("a copy within a copy, which might never end") }
      _ = draw(
        tags,
        used,
        Pen { ..pen, origin: pen.at(tag.length("x"), tag.length("y")), is_copying: true },
        edit shapes,
      )
    }
    else => for (kind, points) in figures(tag, pen) {
      shapes.push(Shape {
        kind,
        points,
        class: tag.get("class"),
        stroke: pen.stroke,
        words: tag.words,
      })
    }
  }

  if tag.is_empty { return start + 1 }

  var next = start + 1
  while tags[next].name != "/{tag.name}" { next = draw(tags, next, pen, edit shapes) }
  next + 1
}

fn figures(tag: Tag, pen: Pen) -> List<(Kind, List<Place>)> {
  (x, y, r) = (tag.length("x"), tag.length("y"), tag.length("r"))
  (right, bottom) = (x + tag.length("width"), y + tag.length("height"))
  match tag.name {
    "text" => [(:text, [pen.at(x, y)])]
    "rect" => [(:rect, [pen.at(x, y), pen.at(right, bottom)])]
    "circle" => [
      (:circle, [pen.origin, pen.at(r, 0.0), pen.at(0.0, r), pen.at(-r, 0.0), pen.at(0.0, -r)]),
    ]
    "polygon" => [(:polygon, follow(tag.get("points"), pen))]
    "path" => tag.get("d").split('M').list()[1..].map(part => {
      (
        if part.ends_with("Z") { Kind.outline } else { Kind.line },
        follow(part.trim_suffix("Z"), pen),
      )
    })
    else => panic("an unknown tag, {tag.name}")
  }
}

const straight_moves = ascii_set("HVhv")

// Reads pairs of coordinates, which may end with one level or upright move.
fn follow(path: Str, pen: Pen) -> List<Place> {
  end = path.find_in(straight_moves) else path.size
  values = path[..end].replace(",", " ").words().map(word => units(word))
  var points =
    List.filled_by(values.size / 2, index => pen.at(values[2 * index], values[2 * index + 1]))
  if end < path.size {
    (x, y, value) = (values[values.size - 2], values[values.size - 1], units(path[end + 1..]))
    points.push(match path[end] {
      'H' => pen.at(value, y)
      'V' => pen.at(x, value)
      'h' => pen.at(x + value, y)
      else => pen.at(x, y + value)
    })
  }

  points
}

test "shapes are measured through the page's size, transforms and copies" {
  printed = print("""
    <svg width="200mm" height="50mm" viewBox="0 0 100 50"><g transform="translate(50 10)">
    <g id="a" stroke="red"><path d="M1 2h3"/></g><use href="#a" transform="scale(-1 2)"/>
    </g></svg>
    """)
  expect printed.all(:line).map(line => copy line.points) == [
    [Place { x: 102_000.0, y: 12_000.0 }, Place { x: 108_000.0, y: 12_000.0 }],
    [Place { x: 98_000.0, y: 14_000.0 }, Place { x: 92_000.0, y: 14_000.0 }],
  ]
  expect printed.shapes.all(shape => shape.stroke == "red") and printed.holds_everything()
  expect not Paper { ..printed, height: 18_000.0 }.holds_everything()
}
