// Food is the only money on the sill, and its value is counted in peanuts.
import json { Json }

pub const cheese_value = 3
pub const saucer_limit = 9

pub data Food { peanuts: Size = 0, cheese: Size = 0 }
pub Food is Json

// The value of a saucer that has something on it.
pub type Reward = Int where 1 <= it <= saucer_limit

pub fn Food.value(self) -> Int {
  claim result == @peanuts + 3 * @cheese

  Int(@peanuts) + Int(@cheese) * cheese_value
}

pub fn Food.covers(self, other: Food) -> Bool {
  @peanuts >= other.peanuts and @cheese >= other.cheese
}

pub fn Food.plus(self, other: Food) -> Food {
  Food { peanuts: @peanuts + other.peanuts, cheese: @cheese + other.cheese }
}

pub fn Food.minus(self, other: Food) -> Food {
  proved require @covers(other)

  Food { peanuts: @peanuts - other.peanuts, cheese: @cheese - other.cheese }
}

expect Food { peanuts: 2, cheese: 1 }.value() == 5
expect not Food { peanuts: 9 }.covers(Food { cheese: 1 })
