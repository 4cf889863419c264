// How large aircraft and stands are.

pub type Tenths = Decimal(1)

pub type Meters = Tenths where 1.0 <= it <= 99.9, "Enter from 1 to 99.9 meters, such as 19.6."

// An aircraft's size, or the largest aircraft that a stand takes.
pub data Dimensions { wingspan: Meters, length: Meters }

pub fn Dimensions.fits_in(self, space: Dimensions) -> Bool {
  @wingspan <= space.wingspan and @length <= space.length
}

pub fn Dimensions.label(self) -> Text { "{@wingspan} × {@length} m" }
