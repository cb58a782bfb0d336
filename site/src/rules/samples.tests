test "each sample street calls for a different lantern" {
  var project = sample_project(), leaders = List<Text>()
  for street in streets() {
    project.choose_street(street.name)
    leaders.push(project.appraisal().recommended()?.name else "none")
  }

  expect leaders == ["Curlew", "Dunlin", "Bittern"]
}
