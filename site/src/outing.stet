// A ride, and what the page keeps about it that the rules have no need of.
import ./paint/revisions { Chime }
import ./rules/fugitive { Fugitive }
import ./rules/ride { Ride }
import ./rules/spot { Spot }
import ./rules/vector { Vector }

pub type Outing {
  pub ride: Ride,
  pub readonly lie: Fugitive,
  // The way that the bicycle is drawn, which swings round a little after its road does.
  pub readonly facing: Vector,
  pub readonly chimes: List<Chime> = [],
  // Where the bicycle started or came to rest, until it's ridden again.
  resting_at: Spot?,
}

pub fn Outing.new(take ride: Ride) -> Outing {
  (lie, facing, resting_at) = (Fugitive(ride), ride.heading(), ride.spot())
  Outing { ride, lie, facing, resting_at }
}

pub fn Outing.advance(edit self, seconds: F64) {
  @ride.advance(seconds)
  @lie.advance(@ride, seconds)
  @facing = @facing.toward(@ride.heading(), min(1.0, 14.0 * seconds))
}

// Returns the bicycle's spot, if it has come to rest since this was last called.
pub fn Outing.note_rest(edit self) -> Spot? {
  rest: Spot? = if @ride.is_at_rest() { @ride.spot() } else { none }
  if rest == @resting_at { return none }
  @resting_at = rest
  rest
}

// Returns the plots that it corrected.
pub fn Outing.ring(edit self) -> List<Int> {
  now = @ride.seconds
  @chimes.retain(chime => now - chime.rung_at < 2.0)
  @chimes.push(Chime { position: @ride.position(), reach: @ride.bell_reach(), rung_at: now })
  corrected = @ride.ring_bell()
  @lie.hear_bell(@ride)
  corrected
}

pub fn Outing.skip_getaway(edit self) {
  if @lie.is_riding() { @lie = Fugitive(@ride) }
}
