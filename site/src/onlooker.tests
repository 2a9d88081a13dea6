// What someone who looks at the table can work out, by trying buttons one at a time. The tests
// judge the game by this, so it uses none of the game's own reasoning or words.
import ./board { Cross, Note }
import ./button { Button, Trait, whole_tin }
import ./puzzle { Puzzle }

pub data Table {
  puzzle: Puzzle,
  placed: List<Button?>,
  notes: List<Note>,
  crosses: List<Cross> = [],
}

pub const feature_names: List<Text> = ["color", "shape", "size", "holes"]

pub fn traits_of(button: Button) -> List<Trait> {
  [button.color, button.shape, button.size, button.holes]
}

pub fn matches(a: Button, b: Button) -> Int { traits_of(a).count(it => traits_of(b).has(it)) }

pub fn name_of(button: Button) -> Text {
  [color, shape, size, holes] = traits_of(button).map(it => "{it.label}") else panic("there are 4")
  "{size} {color} {shape} button with {holes}"
}

pub fn Table.place(self, at: Size) -> Text {
  "{["A", "B", "C", "D"][at % @puzzle.columns]}{at / @puzzle.columns + 1}"
}

pub fn Table.in_the_tin(self) -> List<Button> { @puzzle.handful.filter(it => not @placed.has(it)) }

pub fn Table.bears_out_marks(self, at: Size, button: Button) -> Bool {
  traits = traits_of(button)
  @puzzle.anchors.filter(it => it.at == at).all(it => traits.has(it.trait))
    and @notes.filter(it => it.at == at).all(it => traits.has(it.trait) == it.is_present)
}

// Each filled compartment that has a number with this one, and that number.
pub fn Table.filled_neighbors(self, at: Size) -> List<(Size, Int)> {
  @puzzle.dividers
    .filter(it => it.first == at or it.second == at)
    .map(it => (Size(it.first + it.second - at), it.count))
    .filter(((other, _)) => @placed[other] is not none)
}

// The buttons in the tin that fit a compartment.
pub fn Table.fitting(self, at: Size) -> List<Button> {
  @in_the_tin().filter(button => {
    @bears_out_marks(at, button)
      and not @crosses.has(Cross { at, button })
      and @filled_neighbors(at).all(((other, count)) => {
        @placed[other] is some(neighbor) and matches(button, neighbor) == count
      })
  })
}

// The buttons that would fit an empty compartment if they weren't crossed out for it.
pub fn Table.only_crossed(self, at: Size) -> List<Button> {
  if @placed[at] is not none { return [] }
  Table { ..self, crosses: [] }.fitting(at).filter(it => not @fitting(at).has(it))
}

// Every kind of button that a compartment's pins and notes allow, whether or not it's in the
// handful.
pub fn Table.imaginable(self, at: Size) -> List<Button> {
  if @placed[at] is some(button) { return [button] }
  whole_tin.filter(it => @bears_out_marks(at, it))
}
