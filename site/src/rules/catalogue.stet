// What there is to buy. Prices are in pounds.
//
// The island has only so many miles to give each rod, so each thing goes on sale with a certain
// rod. That way no spending spree can leave the firm short of the next one, as economy.stet proves.
import json { Json }
import ./rods { Rod }

pub type Ware = rod | surveyor | kit | clerk
pub data Offer { title: Text, pounds: Size, needs: Rod }

// The firm starts with the first of these, and hires the rest in order.
pub table Surveyor | title: Str     | pounds: Size | needs: Rod {
  pym              | "Mr Pym"       | 0            | :mile
  anning           | "Miss Anning"  | 90           | :mile
  okoro            | "Mr Okoro"     | 150          | :half_mile
  fry              | "Dr Fry"       | 220          | :quarter_mile
  lal              | "Mrs Lal"      | 300          | :half_furlong
  koch             | "Lt von Koch"  | 400          | :bolt
  tallow           | "Widow Tallow" | 500          | :perch
  benoit           | "Young Benoît" | 700          | :fathom
  peano            | "Mr Peano"     | 400          | :foot
  julia            | "Miss Julia"   | 500          | :foot
  cantor           | "Dr Cantor"    | 600          | :foot
  mercator         | "Old Mercator" | 700          | :foot
}

pub Surveyor is Json

// Each piece of kit sets everyone's pace, in steps a minute.
pub table Kit | title: Str          | pace: Size | pounds: Size | needs: Rod {
  shoes       | "Town shoes"        | 90         | 0            | :mile
  boots       | "Stout boots"       | 120        | 120          | :mile
  tea         | "Flasks of tea"     | 180        | 180          | :half_mile
  ropes       | "Ropes and ladders" | 300        | 280          | :half_furlong
  mules       | "Pack mules"        | 480        | 400          | :bolt
  boats       | "Jolly boats"       | 720        | 550          | :chain
  counters    | "Clockwork tallies" | 1200       | 700          | :half_chain
  goats       | "Trained goats"     | 2100       | 1100         | :fathom
  steam       | "Steam dividers"    | 3600       | 1400         | :yard
}

pub Kit is Json

pub table rod_pounds(rod: Rod) -> Size {
  :league or :mile => 0
  :half_mile       => 250
  :quarter_mile    => 350
  :furlong         => 450
  :half_furlong    => 550
  :bolt            => 700
  :chain           => 900
  :half_chain      => 1000
  :perch           => 1200
  :fathom          => 1500
  :yard            => 2200
  :foot            => 3000
}

const clerk_pounds = 300
const clerk_needs = Rod.furlong

// What the firm has bought: its shortest rod, its newest surveyor and its best kit.
pub data Outfit {
  rod: Rod = :mile,
  surveyor: Surveyor = :pym,
  kit: Kit = :shoes,
  has_clerk: Bool = false,
}

pub Outfit is Json

pub fn Outfit.has_rod(self, rod: Rod) -> Bool { rod.inches >= @rod.inches }
pub fn Outfit.employs(self, surveyor: Surveyor) -> Bool { Int(surveyor) <= Int(@surveyor) }

pub spec fn Outfit.includes(self, other: Outfit) -> Bool {
  @has_rod(other.rod)
    and @employs(other.surveyor)
    and @kit.pace >= other.kit.pace
    and (@has_clerk or not other.has_clerk)
}

// It has the first rod, and nothing that isn't on sale until a rod that it lacks.
pub fn Outfit.could_be_bought(self) -> Bool {
  @has_rod(:mile)
    and @has_rod(@surveyor.needs)
    and @has_rod(@kit.needs)
    and (not @has_clerk or @has_rod(clerk_needs))
}

// The listed prices of all that's in it.
pub fn Outfit.pounds(self) -> Int {
  Rod.all.sum(rod => if @has_rod(rod) { rod_pounds(rod) } else { 0 })
    + Surveyor.all.sum(who => if @employs(who) { who.pounds } else { 0 })
    + Kit.all.sum(kit => if Int(kit) <= Int(@kit) { kit.pounds } else { 0 })
    + (if @has_clerk { clerk_pounds } else { 0 })
}

// The outfit with one more of this ware, or none if it has the last.
pub fn Outfit.improved(self, ware: Ware) -> Outfit? {
  // Buying one thing never takes another away.
  claim if result is some(better) { better.includes(self) and better != self }

  // It's the very next of the ware that was asked for, it's really better, and nothing else
  // changes.
  claim if result is some(better) {
    match ware {
      :rod => better == Outfit { ..self, rod: better.rod }
        and Int(better.rod) == Int(@rod) + 1
        and better.rod.inches < @rod.inches
      :surveyor => better == Outfit { ..self, surveyor: better.surveyor }
        and Int(better.surveyor) == Int(@surveyor) + 1
      :kit => better == Outfit { ..self, kit: better.kit }
        and Int(better.kit) == Int(@kit) + 1
        and better.kit.pace > @kit.pace
      :clerk => better == Outfit { ..self, has_clerk: true } and not @has_clerk
    }
  }

  claim (result is none) == match ware {
    :rod => every rod: Rod { @has_rod(rod) }
    :surveyor => every who: Surveyor { @employs(who) }
    :kit => every kit: Kit { kit.pace <= @kit.pace }
    :clerk => @has_clerk
  }

  match ware {
    :rod => Outfit { ..self, rod: try @rod.next_shorter() }
    :surveyor => Outfit { ..self, surveyor: try Surveyor.all.get(Int(@surveyor) + 1) }
    :kit => Outfit { ..self, kit: try Kit.all.get(Int(@kit) + 1) }
    :clerk => if @has_clerk { none } else { Outfit { ..self, has_clerk: true } }
  }
}

pub fn Outfit.offer(self, ware: Ware) -> Offer? {
  // The price is that of the thing which is handed over.
  claim (result is none) == (@improved(ware) is none)
  claim if result is some(offer) and @improved(ware) is some(better) {
    offer.pounds == better.pounds() - @pounds()
  }

  // It's held back only for want of the rod that the list names.
  claim if result is some(offer) and @improved(ware) is some(better) and @could_be_bought() {
    @has_rod(offer.needs) == better.could_be_bought()
  }

  Outfit { rod, surveyor, kit, .. } = try @improved(ware)
  match ware {
    :rod => Offer { title: "{rod.title} rod", pounds: rod_pounds(rod), needs: @rod }
    :surveyor => Offer { title: surveyor.title, pounds: surveyor.pounds, needs: surveyor.needs }
    :kit => Offer { title: kit.title, pounds: kit.pounds, needs: kit.needs }
    :clerk => Offer { title: "Chief clerk", pounds: clerk_pounds, needs: clerk_needs }
  }
}
