// How each ring is to be made: as the design says of all rings, but for what was chosen for it.
import ./blocks { Count }
import ./length { Dimension }

// A disc is one solid piece.
pub type Form = blocks(Count) | disc

// With no wood, a board of any name will do. With no edge, the blocks are as short as can be.
pub data Recipe { thickness: Dimension, form: Form, wood: Text?, edge: Dimension? = none }

pub type Setting = thickness(Dimension) | form(Form) | wood(Text) | edge(Dimension)

// The part of a recipe that a setting decides.
pub table Aspect | wording: Str {
  thickness      | "its thickness"
  form           | "blocks or disc"
  wood           | "its wood"
  edge           | "its edge"
}

pub table Setting.aspect(self) -> Aspect {
  :thickness(_) => :thickness
  :form(_)      => :form
  :wood(_)      => :wood
  :edge(_)      => :edge
}

// Why one ring can't have both of two settings. A disc has no edge to choose.
pub type Conflict = given_twice(Aspect) | edge_on_disc

fn Setting.conflict_with(self, other: Setting) -> Conflict? {
  if @aspect() == other.aspect() { return :given_twice(@aspect()) }
  if self is :edge(_) and other is :form(:disc) { return :edge_on_disc }
  if self is :form(:disc) and other is :edge(_) { return :edge_on_disc }
  none
}

spec fn is_edge_on_disc(a: Setting, b: Setting) -> Bool { a is :edge(_) and b == :form(:disc) }

pub spec fn Recipe.has(self, setting: Setting) -> Bool {
  match setting {
    :thickness(thickness) => @thickness == thickness
    :form(form) => @form == form
    :wood(name) => @wood == name
    :edge(edge) => @edge == edge
  }
}

// Rings count from 1, at the bottom.
pub data Range { first: Int, last: Int } where 1 <= first <= last

pub fn Range.has(self, ring: Int) -> Bool { @first <= ring <= @last }

// One setting from a `ring` line.
pub data Choice { line: Int, rings: Range, setting: Setting }

// Names the lowest ring for which a choice conflicts with an earlier one.
pub data Clash { ring: Int, conflict: Conflict, earlier_line: Int }

fn Choice.clash_with(self, earlier: Choice) -> Clash? {
  if @rings.first > earlier.rings.last or earlier.rings.first > @rings.last { return none }

  Clash {
    ring: max(@rings.first, earlier.rings.first),
    conflict: try @setting.conflict_with(earlier.setting),
    earlier_line: earlier.line,
  }
}

// Ranges are kept whole, since it isn't yet known how many rings there are.
pub type Choices { pub readonly all: List<Choice> = [] }
  claim every later, choice in @all {
    every earlier in 0..later { choice.clash_with(@all[earlier]) is none }
  }

pub fn Choices.new() -> Choices { Choices {} }

pub fn Choices.add(edit self, take choice: Choice) {
  claim fails == any earlier in old @all {
    (earlier.setting.aspect() == choice.setting.aspect()
        or is_edge_on_disc(earlier.setting, choice.setting)
        or is_edge_on_disc(choice.setting, earlier.setting))
      and max(earlier.rings.first, choice.rings.first) <= min(earlier.rings.last, choice.rings.last)
  }

  claim @all == if succeeds { old @all + [choice] } else { old @all }

  for earlier in @all {
    if choice.clash_with(earlier) is some(clash) { fail clash }
  }

  @all.push(choice)
}

pub spec fn decides(choices: [Choice], ring: Int, aspect: Aspect) -> Bool {
  any choice in choices {
    choice.rings.first <= ring <= choice.rings.last and choice.setting.aspect() == aspect
  }
}

pub fn Choices.recipe(self, ring: Int, usual: Recipe) -> Recipe {
  // The ring has all that was chosen for it, and is otherwise as usual.
  claim every choice in @all {
    if choice.rings.first <= ring <= choice.rings.last { result.has(choice.setting) }
  }

  claim decides(@all, ring, :thickness) or result.thickness == usual.thickness
  claim decides(@all, ring, :form) or result.form == usual.form
  claim decides(@all, ring, :wood) or result.wood == usual.wood
  claim decides(@all, ring, :edge) or result.edge == usual.edge

  var recipe = usual
  for choice in @all {
    if not choice.rings.has(ring) { continue }
    match choice.setting {
      :thickness(thickness) => recipe.thickness = thickness
      :form(form) => recipe.form = form
      :wood(name) => recipe.wood = name
      :edge(edge) => recipe.edge = edge
    }
  }

  recipe
}
