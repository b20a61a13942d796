// The bowl cut in half at full size, drawn inside the rings that it will be turned from.
import markup
import ./cutting_table { board_text }
import ./curve { Piece }
import ./drawing { Area, text_size }
import ./length { mm, shop_step }
import ./plan { Plan, Ring }
import ./slices { Wall }

const key = "Dark: the finished wall. Red: its margin. Boxes: each ring's limits."
const label_gap = 6000

// A bowl over 200 mm high is drawn in coarser steps than 0.1 mm, to keep the file small.
const most_steps = 2000

pub fn svg(plan: Plan) -> Text {
  widest = plan.rings.map(ring => ring.limits.outer).max() else panic("a plan has a ring")
  bottom = plan.rings[0].limits.bottom
  top = plan.rings[plan.rings.size - 1].limits.top

  var boxes = List<Html>(), labels = List<Html>(), label_width = 0
  for index, ring in plan.rings {
    text = label_text(index + 1, ring)
    boxes.push(box(ring, drawing.board_color(plan, ring)))
    labels.push(label(ring, text, widest + label_gap))
    label_width = max(label_width, drawing.text_width(text))
  }

  wall = plan.design.wall
  half: Html = """
    {boxes}<polygon class="margin" points="{outline(plan.surface, wall)}" fill="#d8402f" fill-opacity="0.6"/>
    <polygon class="wall" points="{outline(plan.surface, Wall { ..wall, margin: 0 })}" fill="#4a2c17"/>
    """
  body: Html = """
    <g id="half">
    {half}
    </g>
    <use href="#half" transform="scale(-1 1)"/>
    <path d="M0 {mm(-top - 3000)}V{mm(-bottom + 3000)}" stroke="black" stroke-dasharray="4 1 1 1"/>
    {labels}
    """
  width = 2 * widest + label_gap + label_width
  drawing.sheet(
    "Section",
    key,
    Area { left: -widest, top: -top - 3000, width, height: top - bottom + 3000 },
    body,
  )
}

fn box(ring: Ring, color: Str) -> Html {
  limits = ring.limits
  """
    <rect x="{mm(limits.inner)}" y="{mm(-limits.top)}" width="{mm(limits.outer - limits.inner)}" height="{mm(limits.thickness())}" fill="{color}" stroke="#4a2c17"/>

    """
}

fn label_text(number: Int, ring: Ring) -> Text {
  "{number}: {mm(ring.limits.inner)} to {mm(ring.limits.outer)}, board {board_text(ring.board)}"
}

// The labels of thin rings are smaller, so that they don't run into each other.
fn label(ring: Ring, text: Str, x: Int) -> Html {
  limits = ring.limits
  size = min(text_size, limits.thickness())
  middle = -(limits.bottom + limits.top) / 2
  """
    <path d="M{mm(limits.outer + 1000)} {mm(middle)}H{mm(x - 1000)}" stroke="#999"/>
    <text x="{mm(x)}" y="{mm(middle + size / 3)}" font-size="{mm(size)}">{text}</text>

    """
}

// The corners of a polygon around the wall and its margin: up the outside, and down the inside.
fn outline(surface: [Piece], wall: Wall) -> Text {
  proved require curve.runs_from_axis(surface)

  rim = slices.rim_height(surface)
  (low, high) = (-wall.margin, rim + wall.margin)
  step = max(shop_step, (high - low).ceil_div(most_steps))
  slivers = List.filled_by((high - low).ceil_div(step) + 1, index => {
    height = min(low + index * step, high)
    slices.slice(surface, wall, rim, height - 1, height)
  })

  outside = slivers.map(sliver => "{mm(sliver.outer)},{mm(-sliver.top)}")
  inside = slivers.reversed().map(sliver => "{mm(sliver.inner)},{mm(-sliver.top)}")
  (outside + inside).join(" ")
}
