// The yarns, in the order that they're earned.

pub data Color { hue: F64, saturation: F64, lightness: F64 }

pub fn hsl(hue: F64, saturation: F64, lightness: F64) -> Color {
  Color { hue, saturation, lightness }
}

pub fn Color.lighter(self, amount: F64) -> Color {
  Color { ..self, lightness: @lightness + amount }
}

pub fn Color.css(self) -> Text { "hsl({@hue} {@saturation}% {@lightness}%)" }

pub data Yarn { name: Text, color: Color }

const named = [
  Yarn { name: "Madder", color: hsl(356, 62, 52) },
  Yarn { name: "Peacock", color: hsl(184, 64, 36) },
  Yarn { name: "Marigold", color: hsl(38, 90, 52) },
  Yarn { name: "Thistle", color: hsl(276, 42, 54) },
  Yarn { name: "Moss", color: hsl(92, 44, 41) },
  Yarn { name: "Woad", color: hsl(217, 60, 50) },
  Yarn { name: "Foxglove", color: hsl(328, 66, 63) },
  Yarn { name: "Pumpkin", color: hsl(20, 82, 52) },
  Yarn { name: "Sea glass", color: hsl(158, 44, 52) },
  Yarn { name: "Damson", color: hsl(310, 44, 36) },
  Yarn { name: "Harebell", color: hsl(200, 70, 60) },
  Yarn { name: "Quince", color: hsl(58, 62, 47) },
  Yarn { name: "Indigo", color: hsl(243, 44, 42) },
  Yarn { name: "Coral", color: hsl(8, 84, 67) },
  Yarn { name: "Spruce", color: hsl(150, 46, 29) },
  Yarn { name: "Chestnut", color: hsl(22, 48, 35) },
  Yarn { name: "Lavender", color: hsl(255, 58, 70) },
  Yarn { name: "Gooseberry", color: hsl(82, 58, 55) },
  Yarn { name: "Claret", color: hsl(342, 62, 31) },
  Yarn { name: "Slate", color: hsl(212, 18, 44) },
  Yarn { name: "Apricot", color: hsl(28, 88, 68) },
  Yarn { name: "Fuchsia", color: hsl(312, 68, 50) },
  Yarn { name: "Clover", color: hsl(132, 50, 44) },
  Yarn { name: "Midnight", color: hsl(208, 62, 27) },
  Yarn { name: "Primrose", color: hsl(54, 79, 70) },
  Yarn { name: "Bilberry", color: hsl(273, 49, 29) },
  Yarn { name: "Verdigris", color: hsl(161, 31, 45) },
  Yarn { name: "Rosewood", color: hsl(350, 28, 50) },
  Yarn { name: "Cornflower", color: hsl(222, 77, 70) },
  Yarn { name: "Bracken", color: hsl(44, 61, 34) },
  Yarn { name: "Orchid", color: hsl(294, 52, 70) },
  Yarn { name: "Fern", color: hsl(112, 30, 58) },
  Yarn { name: "Brick", color: hsl(8, 68, 38) },
  Yarn { name: "Duck egg", color: hsl(180, 41, 72) },
  Yarn { name: "Mulberry", color: hsl(328, 64, 43) },
  Yarn { name: "Olive", color: hsl(70, 45, 27) },
  Yarn { name: "Blush", color: hsl(350, 70, 78) },
  Yarn { name: "Cobalt", color: hsl(222, 88, 41) },
  Yarn { name: "Honey", color: hsl(41, 56, 54) },
  Yarn { name: "Heather", color: hsl(290, 20, 56) },
  Yarn { name: "Emerald", color: hsl(156, 87, 32) },
  Yarn { name: "Poppy", color: hsl(6, 84, 52) },
  Yarn { name: "Pewter", color: hsl(206, 12, 64) },
  Yarn { name: "Pistachio", color: hsl(88, 48, 74) },
  Yarn { name: "Violet", color: hsl(267, 62, 50) },
  Yarn { name: "Cinnamon", color: hsl(24, 46, 50) },
  Yarn { name: "Juniper", color: hsl(178, 41, 23) },
  Yarn { name: "Peony", color: hsl(340, 81, 58) },
  Yarn { name: "Sage", color: hsl(95, 14, 51) },
  Yarn { name: "Buttercup", color: hsl(50, 88, 55) },
  Yarn { name: "Plum", color: hsl(322, 29, 33) },
  Yarn { name: "Lagoon", color: hsl(186, 68, 54) },
  Yarn { name: "Walnut", color: hsl(27, 22, 32) },
  Yarn { name: "Wisteria", color: hsl(264, 41, 79) },
  Yarn { name: "Ivy", color: hsl(112, 52, 27) },
  Yarn { name: "Iris", color: hsl(250, 67, 63) },
  Yarn { name: "Lichen", color: hsl(63, 32, 54) },
  Yarn { name: "Dusk", color: hsl(240, 24, 52) },
  Yarn { name: "Spearmint", color: hsl(141, 63, 72) },
  Yarn { name: "Apple", color: hsl(105, 60, 56) },
]

pub fn numbered(number: Int) -> Yarn {
  // Steps of about the golden angle keep the later hues well apart.
  hue = (F64(number) * 137.51).floor_mod(360.0).round_to(2)
  named.get(number)
    else Yarn { name: "Dye lot {number + 1}", color: hsl(hue, 56, F64(40 + number % 3 * 9)) }
}

pub const undyed = hsl(38, 34, 86)
const oatmeal = hsl(26, 24, 76)

// The empty squares are striped by round. Each yarn that's earned adds a pale stripe of its own,
// and the newest is nearest the center.
pub fn stripe(round: Int, yarn_count: Int) -> Color {
  if round % 2 == 0 { return undyed }
  number = yarn_count - 1 - round / 2 % yarn_count
  if number == 0 { oatmeal } else { hsl(numbered(number).color.hue, 26, 79) }
}

test "each yarn is a new color, with a new name" {
  yarns = List.filled_by(500, number => numbered(number))
  expect Set.of(yarns.map(yarn => yarn.color.css())).size == 500
  expect Set.of(yarns.map(yarn => yarn.name)).size == 500
}

test "the first 60 yarns have names, and dye lots begin after them" {
  expect not numbered(each(0..60)).name.starts_with("Dye lot")
  expect numbered(60).name == "Dye lot 61"
}

expect [1, 3, 5, 7].map(round => stripe(round, 3).hue) == [38.0, 184.0, oatmeal.hue, 38.0]
