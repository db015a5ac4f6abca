// Draws the hall from above.
import ./page
import ./rehearsal { Rehearsal, Spot, hall_depth, hall_width }
import ./troupe

const pace_columns = 6

fn labels(hall: Rehearsal) -> List<(Spot, Text)> {
  fixed: List<(Spot, Text)> = [
    (Spot { x: 5, y: 1 }, "@{troupe.puppeteer.called}"),
    (Spot { x: 5, y: 2 }, "(lamp)"),
    (Spot { x: 5, y: 3 }, "@{troupe.drummer.called}"),
  ]
  fixed
    + hall.suspects.map(suspect => (suspect.seat, "@{suspect.person.called}"))
    + hall.dishes.map(dish => (dish.spot, "*{dish.snack.name}"))
    + hall.furniture.map(item => (item.spot, "#{item.prop.name}"))
}

fn row(places: [(Spot, Text)], y: Int) -> Text {
  var line = ""
  for x in 0..=hall_width {
    if line.size >= x * pace_columns and x > 0 { continue }  // A long name covers this dot.
    line = line.pad_end(x * pace_columns)
    place = places.first_where(((spot, _)) => spot.x == x and spot.y == y)
    line.add(if place is some((_, label)) { label } else { "." })
  }

  "{y} {line}"
}

pub fn draw(hall: Rehearsal) -> Text {
  places = labels(hall)
  var lines: List<Text> = ["              {"=".repeat(13)} THE SCREEN {"=".repeat(13)}"]
  for y in 1..=hall_depth { lines.push(row(places, y)) }
  lines.push("  " + List.filled_by(hall_width + 1, x => "{x}".pad_end(pace_columns)).join(""))

  page.blocks([
    page.rows(lines),
    page.paragraph(
      "@ a seat, * a snack, # furniture. From dot to dot is one pace, across or down, and never "
        + "diagonally. The lamp lights only the screen, so the walls are in darkness."
    ),
  ])
}
