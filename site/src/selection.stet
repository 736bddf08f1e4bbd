// The stretch that the panel shows, and that the list and the chart pick out. It isn't saved.
import ./rules/island { Stretch }

const first = Stretch.teeth

pub var stretch = first

pub fn select(chosen: Stretch) { @stretch = chosen }
pub fn reset() { @stretch = first }
