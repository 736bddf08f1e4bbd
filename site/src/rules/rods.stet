// The measuring rods, longest first.
import json { Json }
import ./units { foot, mile, yard }

pub table Rod  | title: Str     | short_title: Str | inches: Int {
  league       | "league"       | "3 mi"           | 3 * mile
  mile         | "mile"         | "1 mi"           | mile
  half_mile    | "half-mile"    | "½ mi"           | mile / 2
  quarter_mile | "quarter-mile" | "¼ mi"           | mile / 4
  furlong      | "furlong"      | "660 ft"         | 660 * foot
  half_furlong | "half-furlong" | "330 ft"         | 330 * foot
  bolt         | "bolt"         | "120 ft"         | 120 * foot
  chain        | "chain"        | "66 ft"          | 66 * foot
  half_chain   | "half-chain"   | "33 ft"          | 33 * foot
  perch        | "perch"        | "16½ ft"         | 33 * foot / 2
  fathom       | "fathom"       | "6 ft"           | 2 * yard
  yard         | "yard"         | "3 ft"           | yard
  foot         | "foot"         | "1 ft"           | foot
}

pub Rod is Json

pub fn Rod.next_shorter(self) -> Rod? {
  claim (result is none) == (self == :foot)
  claim if result is some(next) { next.inches < @inches and Int(next) == Int(self) + 1 }

  Rod.all.get(Int(self) + 1)
}
