// What every rod finds on every stretch, for checking saved games. To walk a late game's surveys
// again would take half a minute, so they've been walked once, and almanac.tests walks them again.
//
// No survey is ever answered from here, and the graphs and the clerk mustn't peep.
import ./geometry { Point }
import ./island { Stretch }
import ./rods { Rod }
import ./survey { Peg, Report }

// In inches, for each stretch in its order round the coast.
pub table lengths(rod: Rod) -> [Int] {
  :league       => [414370, 351119, 444489, 306554, 492210, 302703, 296512, 278356, 367606, 348671]
  :mile         => [628376, 431521, 467866, 310779, 703603, 305834, 299829, 281974, 442277, 351014]
  :half_mile    => [769790, 520400, 600355, 320094, 735968, 308526, 332428, 285849, 548931, 365847]
  :quarter_mile => [978310, 592847, 674598, 323559, 972943, 310128, 381262, 286651, 618179, 369696]
  :furlong      => [1173509, 689435, 766724, 326324, 1223187, 310878, 489070, 287362, 724314, 378417]
  :half_furlong => [1495365, 825503, 877347, 335811, 1504493, 311562, 588970, 288171, 846744, 383675]
  :bolt         => [2040347, 1056300, 1008070, 371790, 2080451, 312212, 727218, 288584, 1064676, 389747]
  :chain        => [2455116, 1216564, 1054223, 436215, 2513197, 312346, 826869, 288706, 1220263, 393988]
  :half_chain   => [3058405, 1418926, 1084508, 537496, 3106404, 312494, 932177, 288797, 1445495, 397560]
  :perch        => [3810873, 1664753, 1102536, 671409, 3865331, 312595, 1015509, 288875, 1697789, 402168]
  :fathom       => [5247124, 2105177, 1114390, 924833, 5319327, 312674, 1087619, 288953, 2145399, 408417]
  :yard         => [6485501, 2470242, 1118496, 1146462, 6582193, 312727, 1111742, 288991, 2518497, 413383]
  :foot         => [8959233, 3161923, 1121860, 1583790, 9089084, 312794, 1131521, 289051, 3223087, 421241]
}

pub fn report(stretch: Stretch, rod: Rod) -> Report {
  inches = lengths(rod)[Int(stretch)]
  Report { rod, steps: u32(inches / rod.inches), gap: inches % rod.inches }
}

// A survey's pegs are listed this many steps apart.
pub const milestone_steps = 10_000

// Each line has a stretch, a rod, a number of steps, and the mark, x and y of the peg they lead to.
const milestone_lines: Str = embed "milestones.txt"

const milestones = Map.of(
  milestone_lines.lines(),
  line => read_milestone(line) else panic("not a milestone: {line}"),
)

fn read_milestone(line: Str) -> ((Stretch, Rod, Int), Peg)? {
  [stretch, rod, steps, mark, x, y] = line.words().list() else return none
  survey = (try Stretch.from_name(stretch), try Rod.from_name(rod), try steps.to_int())
  point = Point { x: try x.to_float(), y: try y.to_float() }
  (survey, Peg { mark: try mark.to_int(), point })
}

// The peg that so many steps lead to, if it's one that's listed.
pub fn milestone(stretch: Stretch, rod: Rod, steps: Int) -> Peg? {
  milestones.get((stretch, rod, steps))
}
