// A block keeps two people from reaching each other, whichever of them rides.
import json { Json }
import ./grant { TripId }
import ./numbers { RealNumber }

// Dispatch's own name for a block, such as a complaint's. A trip may have the same one.
pub type BlockId = TripId

// The two are in the order that dispatch first sent them, which means nothing.
pub data Block { one: RealNumber, other: RealNumber } where one != other

pub fn Block.is_between(self, a: RealNumber, b: RealNumber) -> Bool {
  (@one == a and @other == b) or (@one == b and @other == a)
}

// All that dispatch is told of a block. `trips` are the two's trips that haven't ended.
pub data BlockView is Json { block: BlockId, trips: List<Text> }
