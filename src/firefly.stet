// Where each light sits on the brooch.
import ./wiring { Light, all_lights }

pub table Part | letter: u8 | name_in_settings: Str {
  head         | 'h'        | "head"
  wing         | 'w'        | "wings"
  body         | 'b'        | "body"
  lantern      | 'l'        | "lantern"
}

// The lights are wired in reading order, from AB at the top left to JI at the tip of the tail.
const drawing: List<Text> = [
  "     h     h     ",
  "      h   h      ",
  "       hhh       ",
  "       hhh       ",
  "    ww bbb ww    ",
  "  wwww bbb wwww  ",
  " wwwww bbb wwwww ",
  "wwwww  bbb  wwwww",
  "wwww  lllll  wwww",
  "ww    lllll    ww",
  "      lllll      ",
  "      lllll      ",
  "       lll       ",
  "        l        ",
]

pub const rows = drawing.size
pub const columns = drawing[0].size

pub data Spot { light: Light, part: Part, row: Int, column: Int }

// In reading order.
pub const spots: List<Spot> = read_drawing()

pub const spots_by_row: List<List<Spot>> =
  List.filled_by(rows, row => spots.filter(spot => spot.row == row))

fn read_drawing() -> List<Spot> {
  var found = List<Spot>()
  for row, line in drawing {
    for column, letter in line.bytes {
      if letter == ' ' { continue }
      part = Part.all.first_where(each => each.letter == letter) else panic("not a part's letter")
      found.push(Spot { light: all_lights[found.size], part, row, column })
    }
  }

  found
}

pub fn lights_of_part(name: Str) -> List<Light>? {
  part = try Part.all.first_where(each => name.equals_no_case_ascii(each.name_in_settings))
  spots.filter(spot => spot.part == part).map(spot => spot.light)
}

// Tells a jeweller where to find the light.
pub fn location(light: Light) -> Text {
  spot = spots.first_where(each => each.light == light) else panic("every light has a spot")
  place = spots.count(each => each.row == spot.row and each.column <= spot.column)
  "{spot.part.name}, line {spot.row + 1} from the top, light {place} from the left"
}

expect location(all_lights[89]) == "lantern, line 14 from the top, light 1 from the left"
expect spots.map(spot => spot.light) == all_lights
expect spots_by_row.flatten() == spots
