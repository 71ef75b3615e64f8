import ./family { Family }
import ./thread { Dye }

fn skein_of(family: Family, stripes: [(Dye, Int)]) -> Skein {
  Skein {
    spinner: Name { family },
    shape: :round,
    stripes: stripes.map(((dye, meters)) => Stretch { dye, meters }),
  }
}

const pip = skein_of(:pip, [(:rain, 4), (:honey, 6)])
const bao = skein_of(:bao, [(:jade, 5), (:dusk, 5)])

fn described(cuts: [Cut]) -> List<Text> {
  cuts.map(cut => {
    colors = cut.colors.map(stretch => "{stretch.dye.label} {stretch.meters}").join(", ")
    "{cut.skein.text()} {cut.first} to {cut.last}: {colors}"
  })
}

test "silk is taken down the list, and no further than it's needed" {
  expect described(take_silk([pip, bao], 10, [])) == ["Pip 1 to 10: Rain 4, Honey 6"]
  expect described(take_silk([bao, pip], 11, []))
    == ["Bao 1 to 10: Jade 5, Dusk 5", "Pip 1 to 1: Rain 1"]
}

test "a skein goes on from its first unused meter, and one that's used up is passed over" {
  earlier = take_silk([bao, pip], 13, [])
  expect described(take_silk([bao, pip], 2, earlier)) == ["Pip 4 to 5: Rain 1, Honey 1"]
  expect meters_used(earlier, pip.spinner) == 3 and meters_used([], pip.spinner) == 0
}

test "a list that's short gives all that it has, and a skein that's listed twice counts once" {
  expect meters_in(take_silk([pip, bao, pip], 99, [])) == 20
  expect take_silk([], 99, []).is_empty()
}
