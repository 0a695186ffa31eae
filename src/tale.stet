// What happened to the guard. He ran two errands, and borrowed gumboots on one of them. Then he got
// a lift out into the country, changed into the boots, and came to grief in a hollow.
import random
import ./people { Person, Thing }
import ./village { Place }

// His walk from the cottages. It ends where all three carters stop, each at a different time.
pub table Walk | places: [Place; 5]                                 | calls_on: [Person; 2] {
  west_side    | [:mill, :bakery, :churchyard, :dairy, :green]      | [:baker, :sexton]
  east_side    | [:coal_yard, :forge, :school, :dairy, :green]      | [:smith, :teacher]
  west_loop    | [:green, :bakery, :churchyard, :dairy, :school]    | [:baker, :sexton]
  east_loop    | [:green, :forge, :school, :dairy, :churchyard]     | [:smith, :teacher]
  eastward     | [:mill, :bakery, :green, :forge, :school]          | [:baker, :smith]
  westward     | [:coal_yard, :forge, :green, :bakery, :churchyard] | [:smith, :baker]
}

// All six places of the walk, in order.
pub fn Walk.route(self) -> List<Place> { [Person.guard.home] + @places }

pub table Errand | country: Place | hollow: Place {
  watercress     | :meadow        | :withies
  mushrooms      | :pasture       | :fold
  pears          | :wood          | :orchard
}

pub table Carter | person: Person | vehicle: Thing {
  milkwoman      | :milkwoman     | :float
  coalman        | :coalman       | :dray
  miller         | :miller        | :cart
}

pub type Call = first | second

pub data Tale { walk: Walk, borrowed_on: Call, lift: Carter, errand: Errand }

pub fn Tale.draw(edit rng: random.Rng) -> Tale {
  Tale {
    walk: Walk.all[rng.below(Walk.all.size)],
    borrowed_on: Call.all[rng.below(Call.all.size)],
    lift: Carter.all[rng.below(Carter.all.size)],
    errand: Errand.all[rng.below(Errand.all.size)],
  }
}

pub fn Tale.lender(self) -> Person { @walk.calls_on[Int(@borrowed_on)] }

pub fn Tale.carters_stop(self) -> Place { @walk.places[4] }
