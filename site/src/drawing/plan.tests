import ../rules/candidate { Candidate }
import ../rules/fixtures { globe, layout, left, street_with }
import ../rules/light { all_working }

test "each band's edge is where the ground has that much light" {
  lighting = Lighting(street_with([left(30)]), Candidate.of(globe), all_working)
  for band, text in band_paths(lighting, layout) {
    corners = text.replace("M", " ").replace("Z", " ")
    expect corners.words().list().size > 20
    for corner in corners.words() {
      numbers = corner.split(',').list().filter_map(number => number.to_float())

      // Of each half's 9.5 m, the road's 3 m are drawn as 3.8, and the other 6.5 as 5.7.
      drawn = numbers[1].abs()
      across = if drawn <= 3.8 { drawn * 3.0 / 3.8 } else { 3.0 + (drawn - 3.8) * 6.5 / 5.7 }
      if across >= layout.to_houses() { continue }  // The houses cover this part.
      lux = lighting.on_ground(numbers[0], across.copysign(numbers[1]))
      expect (lux / band_levels[band]).is_near(1.0, 0.01)
    }
  }
}

test "the brightest house is the one behind the column" {
  row = houses(Lighting(street_with([left(35.5)]), Candidate.of(globe), all_working), layout, :left)
  expect row.max_by(house => house.lux)?.from == 30.0
  expect row[3].lux.is_near(14.15, 0.01)
}

test "the start of the left pavement is at the bottom left, or the top left" {
  wide = Layout { ..layout, road: 10, pavement: 2.5, garden: 0.5 }
  upright = Frame { layout: wide, orientation: :upright }.area((0.0, 25.0), (-5.0, -7.5))
  expect upright == Area { left: 12.5, top: 75.0, width: 12.5, height: 25.0 }
  level = Frame { layout: wide, orientation: :level }.area((0.0, 25.0), (-5.0, -7.5))
  expect level == Area { left: 0.0, top: 12.5, width: 25.0, height: 12.5 }
}

test "any street is drawn in order across the plan, with room for markers and patches" (
  any_layout: Layout,
) {
  edge = half_width(any_layout)
  lines = [any_layout.to_kerb(), any_layout.to_gardens(), any_layout.to_houses(), edge]
  shares = lines.map(line => drawn_across(line, any_layout) / (2.0 * edge))
  expect shares[0] >= 0.2 - 1e-9 and shares[1] - shares[0] >= 0.06 - 1e-9
  expect shares[1] <= shares[2] < shares[3] and shares[3].is_near(0.5, 1e-9)
  for line in lines {
    expect drawn_across(-line, any_layout) == -drawn_across(line, any_layout)
  }
}
