// How logs are measured.
import fields

// Both are in centimeters. The limits are far outside any real teak log, and are there to catch a
// length that was typed in meters, or a diameter in millimeters.
pub type Diameter = Int where 4 <= it <= 150, "Enter a diameter from 4 to 150 cm."
pub type Length = Int where 40 <= it <= 2_000, "Enter a length from 40 to 2,000 cm."

// A liter is a thousandth of a cubic meter, which is as finely as the trade counts.
pub type Liters = Int where 0 <= it <= 40_000

pub data Measures { diameter: Diameter, length: Length }

pub Measures is fields.Fields

// The volume of a cylinder, to the nearest liter. 0.7854 is a quarter of pi.
pub fn Measures.volume(self) -> Liters {
  spec exact = 7_854 * @diameter * @diameter * @length  // in ten-millionths of a liter
  claim -5_000_000 < result * 10_000_000 - exact <= 5_000_000

  (7_854 * @diameter * @diameter * @length + 5_000_000) / 10_000_000
}

expect Measures { diameter: 30, length: 200 }.volume() == 141
expect Measures { diameter: 20, length: 200 }.volume() == 63
expect Measures { diameter: 4, length: 40 }.volume() == 1
expect Measures { diameter: 150, length: 2_000 }.volume() == 35_343

// Buyers quote a price for each of these.
pub table SizeClass | label: Str | diameters: Str {
  small             | "Small"    | "under 20 cm"
  medium            | "Medium"   | "20 to 29 cm"
  large             | "Large"    | "30 cm and up"
}

pub fn Measures.size(self) -> SizeClass { size_class(@diameter) }

table size_class(diameter: Diameter) -> SizeClass {
  4..=19  => :small
  20..=29 => :medium
  else    => :large
}

expect size_class(19) == :small and size_class(20) == :medium
expect size_class(29) == :medium and size_class(30) == :large

expect [3, 4, 150, 151].filter(cm => Diameter.of(cm) is not none) == [4, 150]
expect [39, 40, 2_000, 2_001].filter(cm => Length.of(cm) is not none) == [40, 2_000]
