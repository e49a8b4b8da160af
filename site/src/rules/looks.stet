// All that a magpie notices about a trinket: its color, its shape and its shine.
import json { Json }

pub type Color = blue | green | red | white | violet | gold | silver
pub type Shape = square | round | pointed | long
pub type Shine = dull | glossy | sparkly

pub data Look { color: Color, shape: Shape, shine: Shine }

pub Color is Json
pub Shape is Json
pub Shine is Json
pub Look is Json

pub type Feature = color(Color) | shape(Shape) | shine(Shine)

pub fn Feature.word(self) -> Text {
  match self {
    :color(color) => color.name
    :shape(shape) => shape.name
    :shine(shine) => shine.name
  }
}

pub fn Look.features(self) -> List<Feature> { [:color(@color), :shape(@shape), :shine(@shine)] }

pub fn Look.has(self, feature: Feature) -> Bool {
  claim result
    == (feature == :color(@color) or feature == :shape(@shape) or feature == :shine(@shine))

  match feature {
    :color(color) => @color == color
    :shape(shape) => @shape == shape
    :shine(shine) => @shine == shine
  }
}
