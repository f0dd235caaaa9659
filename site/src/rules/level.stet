// How hard an expedition is. `years` is how far back the ice goes, and `spare_cores` is how many
// cores may be wasted.
pub table Level | title: Str     | years: Size | spare_cores: Size {
  novice        | "First season" | 34          | 4
  skilled       | "Old hand"     | 46          | 5
  expert        | "Deep ice"     | 58          | 6
}
