// How each ring is to be made: as the design says of all rings, but for what was chosen for it.
import ./blocks { Count }
import ./length { Thickness }

// A disc is one solid piece.
pub type Form = blocks(Count) | disc

// With no wood, a board of any name will do. With no edge, the blocks are as short as can be.
pub data Recipe { thickness: Thickness, form: Form, wood: Text?, edge: Thickness? = none }

pub type Setting = thickness(Thickness) | form(Form) | wood(Text) | edge(Thickness)

// The part of a recipe that a setting decides.
pub table Aspect | wording: Str {
  thickness      | "its thickness"
  form           | "blocks or disc"
  wood           | "its wood"
  edge           | "its edge"
}

pub table Setting.aspect(self) -> Aspect {
  :thickness(_) => :thickness
  :form(_)      => :form
  :wood(_)      => :wood
  :edge(_)      => :edge
}

// Whether one ring can't have both. A disc has no edge to choose.
fn Setting.clashes_with(self, other: Setting) -> Bool {
  @aspect() == other.aspect()
    or (self is :edge(_) and other is :form(:disc))
    or (self is :form(:disc) and other is :edge(_))
}

spec fn is_edge_on_disc(a: Setting, b: Setting) -> Bool { a is :edge(_) and b == :form(:disc) }

pub spec fn Recipe.has(self, setting: Setting) -> Bool {
  match setting {
    :thickness(thickness) => @thickness == thickness
    :form(form) => @form == form
    :wood(name) => @wood == name
    :edge(edge) => @edge == edge
  }
}

// Rings count from 1, at the bottom.
pub data Range { first: Int, last: Int } where 1 <= first <= last

pub fn Range.has(self, ring: Int) -> Bool { @first <= ring <= @last }

// One setting from a `ring` line.
pub data Choice { line: Int, rings: Range, setting: Setting }

fn Choice.clashes_with(self, other: Choice) -> Bool {
  @rings.first <= other.rings.last
    and other.rings.first <= @rings.last
    and @setting.clashes_with(other.setting)
}

// Names a ring that would have an aspect decided twice, or else both an edge and the form of a
// disc.
pub data Clash { ring: Int, aspect: Aspect, earlier_aspect: Aspect, earlier_line: Int }

// Ranges are kept whole, since it isn't yet known how many rings there are.
pub type Choices { pub readonly all: List<Choice> = [] }
  claim every later, choice in @all {
    every earlier in 0..later { not choice.clashes_with(@all[earlier]) }
  }

pub fn Choices.new() -> Choices { Choices {} }

pub fn Choices.add(edit self, take choice: Choice) {
  claim fails == any earlier in old @all {
    (earlier.setting.aspect() == choice.setting.aspect()
        or is_edge_on_disc(earlier.setting, choice.setting)
        or is_edge_on_disc(choice.setting, earlier.setting))
      and max(earlier.rings.first, choice.rings.first) <= min(earlier.rings.last, choice.rings.last)
  }

  claim @all == if succeeds { old @all + [choice] } else { old @all }

  if @all.first_where(earlier => choice.clashes_with(earlier)) is some(earlier) {
    ring = max(earlier.rings.first, choice.rings.first)
    fail Clash {
      ring,
      aspect: choice.setting.aspect(),
      earlier_aspect: earlier.setting.aspect(),
      earlier_line: earlier.line,
    }
  }

  @all.push(choice)
}

pub spec fn decides(choices: [Choice], ring: Int, aspect: Aspect) -> Bool {
  any choice in choices {
    choice.rings.first <= ring <= choice.rings.last and choice.setting.aspect() == aspect
  }
}

pub fn Choices.recipe(self, ring: Int, usual: Recipe) -> Recipe {
  // The ring has all that was chosen for it, and is otherwise as usual.
  claim every choice in @all {
    if choice.rings.first <= ring <= choice.rings.last { result.has(choice.setting) }
  }

  claim decides(@all, ring, :thickness) or result.thickness == usual.thickness
  claim decides(@all, ring, :form) or result.form == usual.form
  claim decides(@all, ring, :wood) or result.wood == usual.wood
  claim decides(@all, ring, :edge) or result.edge == usual.edge

  var recipe = usual
  for choice in @all {
    if not choice.rings.has(ring) { continue }
    match choice.setting {
      :thickness(thickness) => recipe.thickness = thickness
      :form(form) => recipe.form = form
      :wood(name) => recipe.wood = name
      :edge(edge) => recipe.edge = edge
    }
  }

  recipe
}
