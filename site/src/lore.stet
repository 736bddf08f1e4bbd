// What the pilot book says of each stretch. It hints at what the graph will do.
import ./rules/island { Stretch }

pub table pilot_note(stretch: Stretch) -> Str {
  :teeth    => "Black crags, with a cove in every cove. No pilot has found the end of them."
  :gannet   => "Sheer cliffs, notched at every scale and loud with birds."
  :loch     => "Deep inlets cut by ice, which left the rock itself as smooth as glass."
  :marbles  => "A plain enough shore from a ship. Those who land complain of the boulders."
  :wreckers => "A broken bight of reefs and gullies. The locals are keen that you visit by night."
  :strand   => "Five miles of firm sand, and very nearly straight."
  :saltings => "Flat marsh, riddled with creeks that are too narrow to see from the sea."
  :sands    => "A gentle curve of beach. Delightful, and of no commercial interest."
  :stair    => "Cliffs that go down in ledges, each with smaller ledges of its own."
  :rattle   => "A bank of shingle, which the tide has raked almost tidy."
}
