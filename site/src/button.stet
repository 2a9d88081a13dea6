// Buttons, and the features that tell them apart.
import json { Json }

pub type Feature = color | shape | size | holes

// A trait is one value of a feature.
pub table Trait | feature: Feature | label: Str {
  red           | :color           | "red"
  yellow        | :color           | "yellow"
  green         | :color           | "green"
  blue          | :color           | "blue"
  round         | :shape           | "round"
  square        | :shape           | "square"
  flower        | :shape           | "flower"
  small         | :size            | "small"
  large         | :size            | "large"
  two_holes     | :holes           | "two holes"
  three_holes   | :holes           | "three holes"
  four_holes    | :holes           | "four holes"
}

pub Trait is Json

pub fn Feature.traits(self) -> List<Trait> { Trait.all.filter(it => it.feature == self) }

pub data Button { color: Trait, shape: Trait, size: Trait, holes: Trait }
  where color.feature == :color
    and shape.feature == :shape
    and size.feature == :size
    and holes.feature == :holes

pub Button is Json

pub fn Button.get(self, feature: Feature) -> Trait {
  claim result.feature == feature

  match feature {
    :color => @color
    :shape => @shape
    :size => @size
    :holes => @holes
  }
}

pub fn Button.has(self, trait: Trait) -> Bool {
  claim result == (trait == @color or trait == @shape or trait == @size or trait == @holes)

  @get(trait.feature) == trait
}

// The number that belongs on a divider between these two buttons.
pub fn shared_count(a: Button, b: Button) -> Int {
  claim result == Feature.all.count(feature => a.get(feature) == b.get(feature))
  claim (result == 4) == (a == b)

  Int(a.color == b.color)
    + Int(a.shape == b.shape)
    + Int(a.size == b.size)
    + Int(a.holes == b.holes)
}

// One button of each kind, from which a handful is taken.
pub const whole_tin: List<Button> = every_button()

fn every_button() -> List<Button> {
  var buttons = List<Button>()
  for color in Feature.color.traits() {
    for shape in Feature.shape.traits() {
      for size in Feature.size.traits() {
        for holes in Feature.holes.traits() { buttons.push(Button { color, shape, size, holes }) }
      }
    }
  }

  buttons
}
