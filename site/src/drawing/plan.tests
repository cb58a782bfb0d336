import ../rules/fixtures { globe, layout, left, street_with }
import ../rules/light { all_working }

test "each band's edge is where the ground has that much light" {
  lighting = Lighting(street_with([left(30)]), globe, all_working)
  for band, text in band_paths(lighting, layout) {
    corners = text.replace("M", " ").replace("Z", " ")
    expect corners.words().list().size > 20
    for corner in corners.words() {
      numbers = corner.split(',').list().filter_map(number => number.to_float())
      if numbers[1].abs() >= layout.to_houses() { continue }  // The houses cover this part.
      expect (lighting.on_ground(numbers[0], numbers[1]) / band_levels[band]).is_near(1.0, 0.01)
    }
  }
}

test "the brightest house is the one behind the column" {
  row = houses(Lighting(street_with([left(35.5)]), globe, all_working), layout, :left)
  expect row.max_by(house => house.lux)?.from == 30.0
  expect row[3].lux.is_near(14.15, 0.01)
}

test "the start of the left pavement is at the bottom left, or the top left" {
  wide = Layout { ..layout, garden: 3 }
  upright = Frame { layout: wide, orientation: :upright }.area((0.0, 25.0), (-2.5, -5.0))
  expect upright == Area { left: 25.0, top: 75.0, width: 12.5, height: 25.0 }
  level = Frame { layout: wide, orientation: :level }.area((0.0, 25.0), (-2.5, -5.0))
  expect level == Area { left: 0.0, top: 25.0, width: 25.0, height: 12.5 }
}
