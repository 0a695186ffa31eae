// What the tests know of the village without asking the code that they check.
import ./people { Person }

pub const names: List<(Person, Text)> = [
  (:guard, "Albert"),
  (:porter, "Wilf"),
  (:teacher, "Edith"),
  (:milkwoman, "Maud"),
  (:coalman, "Ned"),
  (:miller, "Jonas"),
  (:baker, "Hetty"),
  (:smith, "Bram"),
  (:sexton, "Silas"),
]
