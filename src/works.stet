// Works on the shared stacks and walls.
import time { Date }
import ./money { Cost }

pub data Work {
  id: Text,
  ordered: Date,
  source: Size,  // a position in `Estate.sources`
  lowest: Size,  // the levels that it should cure
  highest: Size,
  finished: Date?,
  cost: Cost?,  // none until there's a bill
} where ordered <= (finished else ordered)

pub fn Work.reaches(self, level: Size) -> Bool { @lowest <= level <= @highest }

pub fn Work.billed(self) -> Cost { @cost else 0 }
