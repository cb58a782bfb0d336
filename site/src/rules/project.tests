import ./fixtures { Sketch }

test "any project reads back as it was saved" (
  sketch: Sketch,
  brief: Brief,
  listing: Listing,
  cover: Cover,
) {
  var project = Project(sketch.street(), brief)
  project.add_listing(listing)
  project.cover = cover
  expect json.try_decode<Project>(json.encode(project)) == project
}
