// The island. It's the same for everyone, since all of it follows from the numbers in this file.
import json { Json }
import ./geometry { Point }
import ./shore { Span, Terrain }
import ./units { mile }

// The stretches go clockwise. Each starts so many miles east and south of the island's middle, and
// ends where the next one starts.
pub table Stretch | title: Str        | terrain: Terrain | east: F64 | south: F64 | seed: u32 {
  teeth           | "The Teeth"       | :crags           | -7.6      | 1.4        | 1
  gannet          | "Gannet Cliffs"   | :cliffs          | -6.6      | -3.6       | 2
  loch            | "Loch Dreich"     | :loch            | -2.4      | -6.4       | 203
  marbles         | "Giant's Marbles" | :boulders        | 1.4       | -3.8       | 204
  wreckers        | "Wreckers' Bight" | :crags           | 5.8       | -5.6       | 205
  strand          | "Long Strand"     | :beach           | 8.0       | -1.2       | 106
  saltings        | "The Saltings"    | :marsh           | 6.8       | 3.2        | 207
  sands           | "Picnic Sands"    | :beach           | 3.6       | 6.6        | 308
  stair           | "Devil's Stair"   | :cliffs          | -0.2      | 4.6        | 209
  rattle          | "Rattle Bank"     | :shingle         | -4.6      | 5.8        | 10
}

pub Stretch is Json

pub const stretch_count = Stretch.all.size

fn Stretch.start(self) -> Point { Point { x: @east, y: @south }.times(F64(mile)) }

pub fn Stretch.shore(self) -> Span {
  next = Stretch.all[(Int(self) + 1) % stretch_count]
  Span(@start(), next.start(), @terrain, @seed)
}

// The stretches join up all the way round.
claim every i in 0..stretch_count {
  identical(Stretch.all[i].shore().to, Stretch.all[(i + 1) % stretch_count].shore().from)
}
