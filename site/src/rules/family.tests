test "a pattern swells, shrinks and repeats" {
  expect List.filled_by(10, i => Family.miso.swing_at(i)) == [4, 4, 5, 5, 4, 4, 3, 3, 4, 4]
  expect List.filled_by(5, i => Family.pip.swing_at(i)) == [3, 4, 3, 2, 3]
}

expect Name { family: :bao }.text() == "Bao"
expect Name { family: :bao }.child().text() == "Bao II"
expect Name { family: :pip, generation: 29 }.text() == "Pip XXIX"
expect Name { family: :pip, generation: 40 }.text() == "Pip 40"
