// What became of one ad, for one row of data and one placement.
import ./ad { Ad, Composed, Obstacle }
import ./layout { UnfilledColumn }
import ./placement { Placement }

// If a row can't fill the layout, its ads are withheld before any line is chosen. Any other ad is
// composed.
pub type Outcome =
  | complete(Ad)
  | withheld(Ad, obstacles: List<Obstacle>)
  | unfillable(Placement, columns: List<UnfilledColumn>)

pub fn Outcome.of(take composed: Composed) -> Outcome {
  match take composed {
    :complete(ad) => :complete(ad)
    :withheld(ad, obstacles) => :withheld(ad, obstacles)
  }
}
