// The painted forest behind the poles.
import ./layout { height, width }

// A row of firs along the bottom of the stage. Their heights vary in a fixed, irregular pattern.
fn firs(count: Int, tallest: F64) -> Text {
  var path = ""
  for fir in 0..=count {
    x = width * F64(fir) / F64(count) + F64(fir * 37 % 23) - 11.0
    tier = tallest * (0.6 + F64(fir * 53 % 17) / 40.0) / 5.0
    path.add("M {x.to_fixed(0)} {(height - 5.0 * tier).to_fixed(0)}")
    (out, back, down) = ((tier * 0.6).to_fixed(0), (tier * 0.32).to_fixed(0), tier.to_fixed(0))
    path.add(" l {out} {down} h -{back}".repeat(5))
    path.add(" H {(x - tier * 1.4).to_fixed(0)}")
    path.add(" h -{back} l {out} -{down}".repeat(5))
    path.add(" Z ")
  }

  path
}

pub view Backdrop() {
  <g aria-hidden="true">
    <path d={firs(7, 330.0)} fill="#1c4c4b" opacity="0.7"/>
    <path d={firs(11, 170.0)} fill="#17403f"/>
    <rect y={height - 12.0} width={width} height="12" fill="#4a2f1c"/>
    <rect y={height - 12.0} width={width} height="2" fill="#6b452a"/>
  </g>
}
