import ../rules/catalogue { look_up }
import ../rules/fixtures { dunlin_with }
import ../rules/lantern { LanternName }
import ../rules/samples { sample_project }

fn describe(others: [(Int, LanternName)]) -> Text {
  project = sample_project()
  candidate = look_up(dunlin_with("Mix", others), project.catalogue)
  what_goes_where(candidate, project.street(), project.catalogue)
}

test "lanterns are given in the catalogue's order, and columns in the street's" {
  expect describe([]) == "Dunlin on every column"
  expect describe([(2, "Dunlin")]) == "Dunlin on every column"
  expect describe([(6, "Bittern"), (1, "Bittern"), (3, "Bittern")])
    == "Dunlin, with Bittern on columns 1, 3 and 6"
  expect describe([(1, "Godwit"), (2, "Curlew"), (5, "Avocet"), (4, "Curlew")])
    == "Dunlin, with Avocet on column 5, Curlew on columns 2 and 4, and Godwit on column 1"
}
