// The volumes of a plan, and what has to be hauled.
import ./measure { unit }
import ./survey { Survey }

// The percentage of its volume that soil loses between the bank that it's dug from and the
// compacted fill.
pub type Shrinkage = Int where 0 <= it <= 99

// A volume is a sum of the cells' depths. Cut is measured in the bank, and fill once it's
// compacted.
pub data Totals {
  cut: Int = 0,
  fill: Int = 0,
  spare_topsoil: Int = 0,  // It's stripped and not put back, and is no part of the haul.
  graded_cells: Int = 0,
  needs_wall: Bool = false,  // Some cell may need one.
  is_complete: Bool = true,  // No pad or slope runs off the survey.
}

// A hundred times the compacted soil that's left over, which is negative if there's too little.
pub fn Totals.surplus(self, shrinkage: Shrinkage) -> Int { @cut * (100 - shrinkage) - @fill * 100 }

// The soil that has to leave, or arrive if it's negative. Like cut, it's measured in the bank.
pub fn Totals.haul(self, shrinkage: Shrinkage) -> Int {
  // Once that much has gone or come, the rest of the cut makes the fill, to within the rounding.
  claim ((@cut - result) * (100 - shrinkage) - @fill * 100).abs() < 100 - shrinkage

  @surplus(shrinkage) / (100 - shrinkage)
}

// Whether what's left over would be at most a thousandth deep, which is the finest step of a pad's
// height, if it were spread across the graded ground. Spare cut is measured in the bank, and
// missing fill once it's compacted. If spare cut were let shrink first, digging a thousandth from
// more ground could turn too much cut into a balance, and the search would miss that height.
pub fn Totals.is_balanced(self, shrinkage: Shrinkage) -> Bool {
  @is_complete and -100 * @graded_cells <= @surplus(shrinkage) <= (100 - shrinkage) * @graded_cells
}

// How the totals change when ground is raised: there's less cut and more fill. A cell only stops
// being graded by losing some cut, and only starts by gaining some fill.
pub spec fn Totals.is_below(self, higher: Totals) -> Bool {
  (less_cut, more_fill) = (@cut - higher.cut, higher.fill - @fill)
  less_cut >= 0 and more_fill >= 0 and -less_cut <= higher.graded_cells - @graded_cells <= more_fill
}

// Writes the size of a volume in cubic yards or meters, as in "1,234.5 cy".
pub fn volume_text(volume: Int, survey: Survey) -> Text {
  "{volume_number(volume, survey)} {survey.units.volume}"
}

pub fn volume_number(volume: Int, survey: Survey) -> Text {
  cubed = i128(volume.abs()) * survey.grid.spacing * survey.grid.spacing
  tenth = i128(unit * unit * unit / 10 * survey.units.cubes_per_volume)
  tenths = Int((cubed + tenth / 2) / tenth)
  "{(tenths / 10).with_commas()}.{tenths % 10}"
}

// Writes the area of some cells in whole square feet or meters.
pub fn area_number(cells: Int, survey: Survey) -> Text {
  squared = i128(cells) * survey.grid.spacing * survey.grid.spacing
  Int((squared + unit * unit / 2) / (unit * unit)).with_commas()
}
