// A full-size template for each ring, seen from above, to lay its blocks on while gluing.
import markup
import math { pi }
import ./blocks { Block, Count }
import ./cutting_table { angle_text, board_text }
import ./drawing { Area }
import ./length { mm, rounded_mm }
import ./plan { Plan, Ring }
import ./stagger

const key = "Glue each ring with its corners on the blue circle. Dashed red: its limits."
const gap = 10_000
const caption_height = 12_000

// How far a ring's joints start and end from its center.
data Joint { inner: Int, outer: Int }

pub fn svg(plan: Plan) -> Text {
  diameter = 2 * (plan.rings.map(ring => gluing_radius(ring)).max() else panic("a plan has a ring"))
  shows_thickness = plan.design.is_ring_by_ring()
  captions = plan.rings.map(ring => sizes_text(ring, shows_thickness))
  widest_caption =
    captions.map(text => drawing.text_width(text)).max() else panic("a plan has a ring")
  cell_width = max(diameter, widest_caption) + gap
  cell_height = diameter + caption_height + gap
  columns = (plan.rings.size - 1).isqrt() + 1

  var templates = List<Html>()
  for index, turn in stagger.turns(plan.rings) {
    ring = plan.rings[index]
    x = index % columns * cell_width + cell_width / 2
    y = index / columns * cell_height + (diameter + gap) / 2
    templates.push("""
      <g transform="translate({mm(x)} {mm(y)})">
      {template(index + 1, ring, turn, drawing.board_color(plan, ring), captions[index])}
      </g>

      """)
  }

  rows = plan.rings.size.ceil_div(columns)
  area = Area { left: 0, top: 0, width: columns * cell_width, height: rows * cell_height }
  drawing.sheet("Gluing circles", key, area, "{templates}")
}

// Draws a ring around the origin. It's turned by `turn` half blocks, as it is in the stack.
fn template(number: Int, ring: Ring, turn: F64, color: Str, caption: Str) -> Html {
  radius = gluing_radius(ring)
  wood: Html = match ring.cut {
    :blocks(count, block) => """
      <path d="{block_outlines(joint(block, count), count, turn)}" fill="{color}" stroke="#4a2c17" stroke-linejoin="round"/>
      <g fill="none" stroke="#d8402f" stroke-width="0.3" stroke-dasharray="2 1.5"><circle r="{mm(ring.limits.inner)}"/><circle r="{mm(ring.limits.outer)}"/></g>
      """
    :disc(_) => """
      <circle r="{mm(radius)}" fill="{color}"/>
      """
  }

  """
    {wood}
    <circle class="gluing" r="{mm(radius)}" fill="none" stroke="#1f5fa8" stroke-width="0.4"/>
    <path d="M-4 0H4M0 -4V4" stroke="black"/>
    <text y="{mm(radius + 6000)}" text-anchor="middle" font-weight="bold">Ring {number}, circle {rounded_mm(2 * radius)} across</text>
    <text y="{mm(radius + 11_000)}" text-anchor="middle">{caption}</text>
    """
}

fn sizes_text(ring: Ring, shows_thickness: Bool) -> Text {
  thick = if shows_thickness { ", {mm(ring.limits.thickness())} thick" } else { "" }
  pieces = match ring.cut {
    :blocks(count, block) =>
      "{count} blocks, {mm(block.long_edge)} × {mm(block.width)}{thick}, at {angle_text(count)}"
    :disc(_) => "one solid disc{thick}"
  }

  "{pieces}, board {board_text(ring.board)}"
}

fn gluing_radius(ring: Ring) -> Int {
  match ring.cut {
    :blocks(count, block) => joint(block, count).outer
    :disc(radius) => radius
  }
}

// This starts from the block as it's cut, so that the real ring matches its template.
fn joint(block: Block, count: Count) -> Joint {
  angle = pi / F64(count)
  outer = F64(block.long_edge) / 2.0 / angle.sin()
  inner = max(outer - F64(block.width) / angle.cos(), 0.0)  // Wedges end at the center.
  Joint { inner: nearest(inner), outer: nearest(outer) }
}

// A path with a closed outline for each block. The first starts `offset` half blocks around.
fn block_outlines(radii: Joint, count: Count, offset: F64) -> Text {
  var path = ""
  for index in 0..count {
    from = pi * (F64(2 * index) + offset) / F64(count)
    to = pi * (F64(2 * index + 2) + offset) / F64(count)
    path.add("M{polar(radii.inner, from)} {polar(radii.outer, from)} ")
    path.add("{polar(radii.outer, to)} {polar(radii.inner, to)}Z")
  }

  path
}

fn polar(radius: Int, angle: F64) -> Text {
  "{mm(nearest(F64(radius) * angle.cos()))},{mm(nearest(F64(radius) * angle.sin()))}"
}

fn nearest(micrometers: F64) -> Int {
  micrometers.round().to_int() else panic("a ring has a finite size")
}
