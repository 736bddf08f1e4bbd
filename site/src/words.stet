// Lengths, money and time, as the page writes them.
import ./rules/money { penny, pound, shilling }
import ./rules/units { foot, mile }

// To the nearest hundredth.
pub fn miles(inches: Int) -> Text { "{(F64(inches) / F64(mile)).to_fixed(2)} mi" }

pub fn exact_length(inches: Int) -> Text {
  parts = [(inches / mile, " mi"), (inches % mile / foot, " ft"), (inches % foot, " in")]
  if inches == 0 { "0 in" } else { join_parts(parts) }
}

fn join_parts(parts: [(Int, Str)]) -> Text {
  parts.filter(part => part.0 > 0).map(((count, unit)) => "{count.with_commas()}{unit}").join(" ")
}

pub fn listed(names: [Text]) -> Text {
  if names.size < 2 { return names.join("") }
  "{names[..names.size - 1].join(", ")} and {names[names.size - 1]}"
}

pub fn pounds(farthings: Int) -> Text { "£{(farthings / pound).with_commas()}" }

// What's left over after the pounds, which is empty if that's nothing.
pub fn small_change(farthings: Int) -> Text {
  (shillings, pence) = (farthings % pound / shilling, farthings % shilling / penny)
  fraction = ["", "¼", "½", "¾"][farthings % penny]
  var parts = List<Text>()
  if shillings > 0 { parts.push("{shillings}s") }
  if pence > 0 {
    parts.push("{pence}{fraction}d")
  } else if fraction != "" {
    parts.push("{fraction}d")
  }

  parts.join(" ")
}

pub fn money(farthings: Int) -> Text {
  if 0 < farthings < pound { return small_change(farthings) }
  "{pounds(farthings)} {small_change(farthings)}".trim()
}

// A sum to come is given only in its largest coin. That's spelled out, since "3s" reads as a time.
pub fn rough_money(farthings: Int) -> Text {
  if farthings >= pound { return pounds(farthings) }
  if farthings >= shilling { return (farthings / shilling).with_noun("shilling") }
  (farthings / penny).with_noun("penny", "pence")
}

// How long so many steps and a final gap take, at a pace in steps a minute.
pub fn walking_time(steps: Int, pace: Int) -> Text {
  seconds = ((steps + 1) * 60).ceil_div(pace)
  if seconds < 90 { return "{seconds} sec" }
  minutes = (seconds + 30) / 60
  if minutes < 90 {
    "{minutes} min"
  } else {
    join_parts([(minutes / 60, " hr"), (minutes % 60, " min")])
  }
}

expect miles(769_790) == "12.15 mi"
expect exact_length(769_790) == "12 mi 789 ft 2 in"
expect exact_length(63_360 + 5) == "1 mi 5 in"
expect exact_length(3618) == "301 ft 6 in"
expect money(214_006) == "£222 18s 5½d"
expect money(1000 * 960 + 1) == "£1,000 ¼d"
expect money(0) == "£0" and money(960) == "£1" and money(52) == "1s 1d"

expect rough_money(1919) == "£1"
  and rough_money(959) == "19 shillings"
  and rough_money(47) == "11 pence"

expect walking_time(9, 90) == "7 sec" and walking_time(299, 120) == "3 min"
expect walking_time(757_423, 3600) == "3 hr 30 min"
