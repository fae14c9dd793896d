// How good a setting of the saddle or of the bars is.
import ./units { Distance, Mm }

// How far one adjustment can still go each way: down and up, or back and forward.
pub data Room { less: Distance, more: Distance }

// Whether it can move by this many tenths of a millimeter. Down and back are negative.
pub spec fn Room.allows(self, tenths: Int) -> Bool { -@less.units <= tenths <= @more.units }

pub fn Room.each_way(self) -> Distance { min(@less, @more) }

// `miss` is the distance from the rider's point.
pub data Rating { height: Room, reach: Room, miss: Mm }

// How far it can go in every direction.
pub fn Rating.room(self) -> Distance { min(@height.each_way(), @reach.each_way()) }

// How many of its two adjustments are at an end of their range.
pub fn Rating.ends(self) -> Int {
  (if @height.each_way() == 0 { 1 } else { 0 }) + (if @reach.each_way() == 0 { 1 } else { 0 })
}

// Lower is better.
pub fn Rating.rank(self) -> (Int, Mm, Mm) { (@ends(), -@room(), @miss) }
