// Stacks the voters' power in layers, with a column one unit wide and 100 high for each majority.
import ../rules/share
import ../rules/sweep { Stop }

// How far down the column a voter's layer begins.
pub fn top(stop: Stop, voter: Size) -> F64 {
  all = stop.powers.sum(power => power.decisive)
  100.0 * F64(stop.powers[..voter].sum(power => power.decisive)) / F64(all)
}

// The path steps along the layer's top edge, and then back along its bottom edge.
pub fn outline(stops: [Stop], voter: Size) -> Text {
  var path = "M0 {top(stops[0], voter).to_fixed(1)}"
  for at, stop in stops { path.add("V{top(stop, voter).to_fixed(1)}H{at + 1}") }
  for at, stop in reverse stops { path.add("V{top(stop, voter + 1).to_fixed(1)}H{at}") }
  path + "z"
}
