// What anyone can see of a layer of ice. Nothing here says what year it's from.

// Depths and thicknesses are whole decimeters.
pub type Thickness = Int where 1 <= it <= 15

// Wind piles the same snowfall a little deeper on one glacier than on the other.
pub const drift = 1

// This many stripes in a row are enough to recognize a run of years.
pub const telling_run = 4

pub type Ash = rust | violet | rose | soot | olive

pub data Stripe {
  top: Int,
  thickness: Thickness,
  ash: Ash? = none,
  // A warm summer leaves a crust. Years may be missing just above this stripe.
  is_under_crust: Bool = false,
  has_sled: Bool = false,
}

pub fn Stripe.bottom(self) -> Int { @top + @thickness }

// Whether two stripes could be from the same year, going by their looks.
pub fn Stripe.matches(self, other: Stripe) -> Bool {
  (@thickness - other.thickness).abs() <= drift and @ash == other.ash
}

// Whether this stripe lies right below the other, with no sign of melting between them.
pub fn Stripe.follows(self, other: Stripe) -> Bool {
  @top == other.bottom() and not @is_under_crust
}
