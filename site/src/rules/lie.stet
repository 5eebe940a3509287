// Where the lie is waiting, and how it got there. It all follows from the order of the corrections.
import ./measure { as_written }
import ./spread { truth }
import ./town { Town }

// The lie leaves one marvel for another, which borrows the detail that the first one's label names.
pub data Escape { from: Int, to: Int }

pub type Lie {
  pub readonly place: Int,  // It's the truth's plot once no marvel is standing.
  pub readonly escapes: List<Escape> = [],
}

pub fn Lie.new(town: Town) -> Lie {
  claim is_hideout(result.place, town, []) and result.escapes.is_empty()

  Lie { place: hideout(town, []) }
}

// The marvel whose detail this one has borrowed, if it has.
pub fn Lie.lender_to(self, plot: Int) -> Int? {
  claim (result is none) == every escape in @escapes { escape.to != plot }
  claim if result is some(from) { @escapes.has(Escape { from, to: plot }) }

  @escapes.first_where(escape => escape.to == plot)?.from
}

// Leaves a marvel that has just been corrected. It's only an escape if another is standing.
pub fn Lie.flee(edit self, town: Town, corrected: [Int]) {
  claim is_hideout(@place, town, corrected)
  claim if @place == truth {
    @escapes == old @escapes
  } else {
    @escapes == old @escapes + [Escape { from: old @place, to: @place }]
  }

  next = hideout(town, corrected)
  if next != truth { @escapes.push(Escape { from: @place, to: next }) }
  @place = next
}

// No standing marvel has a larger figure than this one, nor an equal figure earlier in the story,
// which is the order in which they're reached from the bakery. With none standing, it's the bakery.
pub spec fn is_hideout(place: Int, town: Town, corrected: [Int]) -> Bool {
  0 <= place < town.plots.size
    and (place == truth or not corrected.has(place))
    and every other in 1..town.plots.size {
      if not corrected.has(other) {
        place != truth
          and (figure_of(town, other) < figure_of(town, place)
            or (figure_of(town, other) == figure_of(town, place) and place <= other))
      }
    }
}

fn hideout(town: Town, corrected: [Int]) -> Int {
  claim is_hideout(result, town, corrected)

  var largest = truth
  for plot in 1..town.plots.size {
    if corrected.has(plot) { continue }
    if largest == truth or figure_of(town, plot) > figure_of(town, largest) { largest = plot }
  }

  largest
}

fn figure_of(town: Town, plot: Int) -> Int { as_written(town.version(plot).centimeters) }
