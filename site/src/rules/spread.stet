// Who heard the story from whom, and how much it grew on the way.
import random { Rng }
import ./rumor { Detail, Rumor, Stage, Telling }

// The truth is the first version in every spread.
pub const truth = 0

// How much one teller overdoes it compared with others at the same stage, as a percentage.
type Stretch = Int where 92 <= it <= 108

// The radius that each stage takes up on the drawing, where a house is about 24 across.
pub const usual_radius = [14, 54, 112, 230, 470]

// A telling as it was believed in one part of town.
pub data Version {
  telling: Telling,
  source: Int,       // The version that this one was heard from. The truth is its own source.
  centimeters: Int,  // The size that its dimension line gives.
  radius: Int,       // The size that it's drawn at.
  details: List<Detail>,
}

// It's over half as large again, both as dimensioned and as drawn, and it repeats every detail of
// its source before adding its own.
spec fn grows_out_of(version: Version, source: Version) -> Bool {
  2 * version.centimeters > 3 * source.centimeters
    and 2 * version.radius > 3 * source.radius
    and version.details == source.details + [version.telling.adds]
}

pub type Spread { pub readonly rumor: Rumor, pub readonly versions: List<Version> }
  claim @versions.size > 0 and @versions[truth].telling.stage == 0
  claim every version in @versions { fits_stage(@rumor, version) }
  claim every i in 1..@versions.size {
    0 <= @versions[i].source < i and grows_out_of(@versions[i], @versions[@versions[i].source])
  }

spec fn fits_stage(rumor: Rumor, version: Version) -> Bool {
  is_about(version.centimeters, rumor.size_at(version.telling.stage))
    and is_about(version.radius, usual_radius[version.telling.stage])
}

spec fn is_about(size: Int, usual: Int) -> Bool { 9 * usual <= 10 * size <= 11 * usual }

pub fn Spread.new(rumor: Rumor, edit rng: Rng) -> Spread {
  story = rumor.story()
  var spread = only_truth(rumor, story[truth])
  for telling in story[1..] { spread.pass_on(telling, rng.between(92, 108)) }

  spread
}

fn only_truth(rumor: Rumor, telling: Telling) -> Spread {
  require telling.stage == 0

  version = Version {
    telling,
    source: truth,
    centimeters: rumor.size_at(0),
    radius: usual_radius[0],
    details: [telling.adds],
  }

  Spread { rumor, versions: [version] }
}

fn Spread.pass_on(edit self, telling: Telling, stretch: Stretch) {
  source = @versions.find_last_where(version => version.telling.stage == telling.stage - 1)
    else panic("a story skips a stage")

  @versions.push(Version {
    telling,
    source,
    centimeters: @rumor.size_at(telling.stage) * stretch / 100,
    radius: usual_radius[telling.stage] * stretch / 100,
    details: @versions[source].details + [telling.adds],
  })
}

// Nobody who rides toward smaller things is led past the truth, since nothing else is as small.
pub proof fn truth_is_smallest(spread: Spread, index: Int) {
  require 0 < index < spread.versions.size
  decreases index
  claim spread.versions[truth].centimeters < spread.versions[index].centimeters
  claim spread.versions[truth].radius < spread.versions[index].radius

  source = spread.versions[index].source
  if source != truth { truth_is_smallest(spread, source) }
}
