// What the drawings share. Positions are in micrometers, and y grows downward, as in SVG.
import markup
import ./length { mm }
import ./plan { Plan, Ring }

pub const text_size = 3500

const border = 10_000
const heading_height = 14_000
const footer_height = 16_000
const ruler_length = 100_000

// The part of the plane that a drawing covers.
pub data Area { left: Int, top: Int, width: Int, height: Int }

// An SVG file whose unit is one real millimeter. It has a ruler, since printers like to shrink a
// page to fit.
pub fn sheet(title: Str, key: Str, area: Area, body: Html) -> Text {
  width = mm(max(max(area.width, ruler_length), text_width(key)) + 2 * border)
  height = mm(heading_height + area.height + footer_height + 2 * border)
  shift = "translate({mm(border - area.left)} {mm(border + heading_height - area.top)})"
  svg: Html = """
    <svg xmlns="http://www.w3.org/2000/svg" width="{width}mm" height="{height}mm" viewBox="0 0 {width} {height}" font-family="sans-serif" font-size="{mm(text_size)}" stroke-width="0.2">
    <title>{title}</title>
    <rect width="100%" height="100%" fill="white"/>
    <text x="{mm(border)}" y="{mm(border + 3000)}" font-size="5" font-weight="bold">{title}</text>
    <text x="{mm(border)}" y="{mm(border + 9000)}">{key}</text>
    <g transform="{shift}">
    {body}</g>
    {ruler(border + heading_height + area.height + footer_height - 5000)}
    </svg>

    """
  svg.xml()
}

fn ruler(y: Int) -> Html {
  var path = "M{mm(border)} {mm(y)}h{mm(ruler_length)}"
  for x in 0..=ruler_length by 10_000 { path.add("M{mm(border + x)} {mm(y)}v-2") }
  """
    <path d="{path}" stroke="black"/>
    <text x="{mm(border)}" y="{mm(y + 5000)}">Printed at full size, this line is 100 mm long.</text>
    """
}

// A generous guess, since the font is the viewer's.
pub fn text_width(text: Str) -> Int {
  text.char_list().sum(c => if is_narrow(c) { 6 } else { 12 }) * text_size / 10
}

fn is_narrow(c: Char) -> Bool {
  c is ' ' | ',' | '.' | ':' | '0'..='9' | 'a'..='z' and c is not 'm' | 'w'
}

const board_colors: List<Text> = ["#e9b98f", "#f3dfb4", "#c9a27e", "#dcc58a", "#d99f86", "#cdbfa3"]

// Rings from one board have one color.
pub fn board_color(plan: Plan, ring: Ring) -> Text {
  listed = plan.design.boards.find(ring.board) else panic("a ring's board is one of those listed")
  board_colors[listed % board_colors.size]
}
