// A patch of soft ground lies across all four lanes.
import ./units { Spot, yard }

// How many yards from the start a patch begins.
pub type FirstYard = Int where 120 <= it <= 180

pub data Patch { first_yard: FirstYard }

pub fn Patch.start(self) -> Int { @first_yard * yard }

pub fn Patch.end(self) -> Int { @start() + 20 * yard }

pub fn is_soft(patch: Patch?, spot: Spot) -> Bool {
  claim result
    == (patch is some(wet) and wet.first_yard * yard <= spot.along < (wet.first_yard + 20) * yard)

  patch is some(wet) and wet.start() <= spot.along < wet.end()
}
