// A bag's color and shape, and which of those people mix up.
import json { Json }
import sql { Row }

pub type Color =
  | black
  | gray
  | silver
  | white
  | beige
  | brown
  | gold
  | yellow
  | orange
  | red
  | maroon
  | pink
  | purple
  | navy
  | blue
  | teal
  | green
  | olive
  | patterned

pub Color is Json
pub Color is Row

pub type Shape =
  | hard_suitcase
  | soft_suitcase
  | duffel
  | backpack
  | garment_bag
  | trunk
  | box
  | bundle
  | long_case
  | other

pub Shape is Json
pub Shape is Row

pub type Likeness = same | similar | different

// Each pair is listed once. Likeness doesn't chain: black is like navy and navy like blue, but
// nobody calls a blue bag black.
table is_color_near(a: Color, b: Color) -> Bool {
  :black  | :gray or :navy or :brown           => true
  :gray   | :silver                            => true
  :white  | :silver or :beige                  => true
  :beige  | :brown or :gold or :yellow         => true
  :brown  | :maroon or :olive                  => true
  :gold   | :yellow or :orange                 => true
  :orange | :yellow or :red                    => true
  :red    | :maroon or :pink                   => true
  :purple | :maroon or :pink or :navy or :blue => true
  :blue   | :navy or :teal                     => true
  :green  | :teal or :olive                    => true
  _       | _                                  => false
}

table is_shape_near(a: Shape, b: Shape) -> Bool {
  :hard_suitcase | :soft_suitcase or :trunk => true
  :soft_suitcase | :duffel or :garment_bag  => true
  :duffel        | :backpack or :bundle     => true
  :box           | :trunk or :bundle        => true
  _              | _                        => false
}

pub fn compare_colors(a: Color, b: Color) -> Likeness {
  if a == b {
    :same
  } else if is_color_near(a, b) or is_color_near(b, a) {
    :similar
  } else {
    :different
  }
}

pub fn compare_shapes(a: Shape, b: Shape) -> Likeness {
  if a == b {
    :same
  } else if is_shape_near(a, b) or is_shape_near(b, a) {
    :similar
  } else {
    :different
  }
}

// It doesn't matter which of the two the passenger said.
claim every a: Color, b: Color { compare_colors(a, b) == compare_colors(b, a) }
claim every a: Shape, b: Shape { compare_shapes(a, b) == compare_shapes(b, a) }

expect compare_colors(:navy, :navy) == :same
expect compare_colors(:navy, :black) == :similar and compare_colors(:navy, :blue) == :similar
expect compare_colors(:black, :blue) == :different and compare_colors(:red, :green) == :different
expect compare_shapes(:box, :box) == :same
expect compare_shapes(:soft_suitcase, :hard_suitcase) == :similar
expect compare_shapes(:backpack, :trunk) == :different
