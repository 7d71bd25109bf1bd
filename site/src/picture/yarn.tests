// Red, green and blue from 0 to 1, as CSS works them out.
fn rgb(color: Color) -> List<F64> {
  lightness = color.lightness / 100.0
  swing = color.saturation / 100.0 * min(lightness, 1.0 - lightness)
  [0.0, 8.0, 4.0].map(offset => {
    turn = (offset + color.hue / 30.0).floor_mod(12.0)
    lightness - swing * max(-1.0, min(min(turn - 3.0, 9.0 - turn), 1.0))
  })
}

// CIE Lab, with sRGB's own white, D65.
fn lab(color: Color) -> (F64, F64, F64) {
  light =
    rgb(color).map(it => if it <= 0.04045 { it / 12.92 } else { ((it + 0.055) / 1.055).pow(2.4) })
  (r, g, b) = (light[0], light[1], light[2])
  x = perceived((0.4124564 * r + 0.3575761 * g + 0.1804375 * b) / 0.95047)
  y = perceived(0.2126729 * r + 0.7151522 * g + 0.072175 * b)
  z = perceived((0.0193339 * r + 0.119192 * g + 0.9503041 * b) / 1.08883)
  (116.0 * y - 16.0, 500.0 * (x - y), 200.0 * (y - z))
}

fn perceived(share: F64) -> F64 {
  if share > 216.0 / 24389.0 {
    share.pow(1.0 / 3.0)
  } else {
    (share * 24389.0 / 27.0 + 16.0) / 116.0
  }
}

fn distance(one: Color, other: Color) -> F64 {
  (a, b) = (lab(one), lab(other))
  ((a.0 - b.0).pow(2.0) + (a.1 - b.1).pow(2.0) + (a.2 - b.2).pow(2.0)).sqrt()
}

test "the measure agrees with the published values for red, blue and white" {
  known = [hsl(0, 100, 50), hsl(240, 100, 50), hsl(0, 0, 100)].map(lab)
  expect known.map(it => (it.0.round(), it.1.round(), it.2.round()))
    == [(53.0, 80.0, 67.0), (32.0, 79.0, -108.0), (100.0, 0.0, 0.0)]
}

test "each of the first 60 yarns is plainly different from the others, and from an empty square" {
  var alike = List<Text>()
  for number in 0..60 {
    yarn = numbered(number)
    expect distance(yarn.color, undyed) >= 15.0 and distance(yarn.color, oatmeal) >= 15.0
    for earlier in List.filled_by(number, it => numbered(it)) {
      if distance(yarn.color, earlier.color) < 15.0 { alike.push("{yarn.name} and {earlier.name}") }
    }
  }

  expect alike == []
}

test "the first release's 24 yarns keep their names and colors" {
  first = List.filled_by(24, number => numbered(number))
  expect first
      .map(it => "{it.name} {it.color.hue} {it.color.saturation} {it.color.lightness}")
      .join(", ")
    == "Madder 356 62 52, Peacock 184 64 36, Marigold 38 90 52, Thistle 276 42 54, "
      + "Moss 92 44 41, Woad 217 60 50, Foxglove 328 66 63, Pumpkin 20 82 52, "
      + "Sea glass 158 44 52, Damson 310 44 36, Harebell 200 70 60, Quince 58 62 47, "
      + "Indigo 243 44 42, Coral 8 84 67, Spruce 150 46 29, Chestnut 22 48 35, "
      + "Lavender 255 58 70, Gooseberry 82 58 55, Claret 342 62 31, Slate 212 18 44, "
      + "Apricot 28 88 68, Fuchsia 312 68 50, Clover 132 50 44, Midnight 208 62 27"
}
