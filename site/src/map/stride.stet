// Where a surveyor is between one peg and the next.
import ../rules/geometry { Point }
import ../rules/island { Stretch }
import ../rules/plot { Job, effort_per_step }

pub data Stride { from: Point, to: Point, share: F64, is_final_gap: Bool }

pub fn Stride.new(stretch: Stretch, job: Job) -> Stride {
  shore = stretch.shore()
  var ahead = copy job.walk
  is_final_gap = ahead.step(shore) is not none
  Stride {
    from: job.walk.peg.point,
    to: if is_final_gap { shore.to } else { ahead.peg.point },
    share: F64(job.effort) / F64(effort_per_step),
    is_final_gap,
  }
}

pub fn Stride.position(self) -> Point { @from.toward(@to, @share) }
