// Where the ribbons go that join each voter's weight, on the left, to their power, on the right.
import ../rules/share { Share }

// In pixels. The picture is stretched sideways to fit, so its width is just 100.
pub const height = 500.0

// The gap leaves room for a label, however thin the bands on each side of it are.
const gap = 19.0

pub data Band { top: F64, bottom: F64 }

pub fn Band.middle(self) -> F64 { (@top + @bottom) / 2.0 }

pub fn stack(shares: [Share]) -> List<Band> {
  room = height - gap * F64(shares.size)
  var bands = List<Band>(), top = gap / 2.0
  for amount in shares {
    bottom = top + room * share.percent(amount) / 100.0
    bands.push(Band { top, bottom })
    top = bottom + gap
  }

  bands
}

pub fn outline(from: Band, to: Band) -> Text {
  (a, b) = (from.top.to_fixed(1), to.top.to_fixed(1))
  (c, d) = (to.bottom.to_fixed(1), from.bottom.to_fixed(1))
  "M0 {a} C50 {a} 50 {b} 100 {b} L100 {c} C50 {c} 50 {d} 0 {d} Z"
}

test "bands are as thick as their shares, and fill the picture" {
  expect stack([7500, 2500])
    == [Band { top: 9.5, bottom: 356.0 }, Band { top: 375.0, bottom: 490.5 }]
}
