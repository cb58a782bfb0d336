import ./fixtures { dunlin_with, left, right, with_gap_mix }

// Gap mix has Bittern on columns 3 and 6, and she has chosen Curlew for column 2.
fn open_gap_mix(project: Project) -> Draft {
  var draft = Draft(project, project.schemes[0])
  draft.put("Curlew", right(34), project)
  draft
}

// The lanterns' initials, from column 1 onward.
fn initials(draft: Draft, project: Project) -> Text {
  scheme = draft.scheme(project)
  draft.street(project).in_order().map(it => scheme.lanterns().on(it).first_bytes(1)).join("")
}

test "a new scheme starts with the catalogue's first lantern, and nothing to lose" {
  project = with_gap_mix()
  draft = Draft(project, none)
  expect draft.scheme(project) == Scheme("Alder Road", "the new scheme", "Avocet")
  expect draft.replaces is none and not draft.has_unsaved_choices(project)
}

test "her choice lasts while the scheme is edited, a column moves and another street is chosen" {
  var project = with_gap_mix(), draft = open_gap_mix(project)
  expect initials(draft, project) == "DCBDDB" and draft.has_unsaved_choices(project)
  project.save_scheme(dunlin_with("Gap mix", [(1, "Egret"), (2, "Godwit")]), replaces: "Gap mix")
  expect initials(draft, project) == "ECDDDD"

  project.move_column(right(34), left(100))
  draft.catch_up_with(project.street())
  project.choose_street("Foundry Terrace")
  expect initials(draft, project) == "EDCDDD"
}

test "a draft falls back on its own copies once its street has been deleted" {
  var project = with_gap_mix(), draft = open_gap_mix(project)
  project.remove_column(left(10))
  draft.catch_up_with(project.street())
  project.remove_street("Alder Road")
  expect initials(draft, project) == "CBDDB"
}
