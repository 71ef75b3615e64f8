import ./helpers/farms { farm_with_juno_cleared, farm_with_two_ribbons, juno, played_farm }
import ./helpers/saving { cut_short, miscounted, save_of }
import ./rules/opening { opening_farm }

const no_notice = Notice { is_showing: false, skeins: 0, cloths: 0 }

fn at_revision_7(farm: Farm, keeps_time: Bool) -> OpenRoom {
  OpenRoom { farm, revision: 7, notice: no_notice, keeps_time }
}

test "a sound save wins if it's later, or if the window follows another" {
  (revision, keeps_time, verdict) = each(
    (8, true, Verdict.follow),
    (7, true, Verdict.leave_both),
    (6, true, Verdict.leave_both),
    (6, false, Verdict.follow),
  )
  farm = opening_farm()
  expect at_revision_7(farm, keeps_time).judge(Save { revision, farm }, none) == verdict
}

test "empty storage takes nothing from any window" {
  farm = opening_farm()
  expect at_revision_7(farm, each(true, false)).judge(Save {}, none) == :leave_both
}

test "damage is saved over, and as a later room only by the window that keeps time" {
  (keeps_time, revision) = each((true, 8), (false, 6))
  (farm, save) = (farm_with_two_ribbons(), save_of(farm_with_juno_cleared()))
  room = at_revision_7(farm, keeps_time)
  expect room.judge(Save {}, cut_short(save)) == :save_over([], revision)
  expect room.judge(Save {}, miscounted(save)) == :save_over([juno], revision)
}

test "damage with more on its shelf is rescued, but only by the window that keeps time" {
  (farm, damaged) = (opening_farm(), miscounted(save_of(played_farm())))
  expect at_revision_7(farm, true).judge(Save {}, damaged) == :rescue(damaged)
  expect at_revision_7(farm, false).judge(Save {}, damaged) == :leave_both
}

test "another window's rescue is saved over, unless it adds to the shelf or has been played in" {
  (played, opening) = (played_farm(), opening_farm())
  rescued = Farm.rescued(played.skeins)
  notice = Notice { is_showing: true, skeins: 2, cloths: 0 }
  unplayed = Save(1, rescued, notice)
  expect at_revision_7(played, false).judge(unplayed, none) == :save_over([], 8)
  expect at_revision_7(opening, false).judge(unplayed, none) == :follow
  expect at_revision_7(played, false).judge(Save(2, rescued, notice), none) == :follow
  rescuer = OpenRoom { farm: rescued, revision: 1, notice, keeps_time: true }
  expect rescuer.judge(unplayed, none) == :leave_both
}

test "only the window that keeps time puts its room back, and only over a rival's other room" {
  (keeps_time, may_have_rival, is_other) = (each(true, false), each(true, false), each(true, false))
  farm = played_farm()
  heard = Save { revision: 7, farm: if is_other { opening_farm() } else { played_farm() } }
  expect at_revision_7(farm, keeps_time).must_put_back(heard, may_have_rival)
    == (keeps_time and may_have_rival and is_other)
}
