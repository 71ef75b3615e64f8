// What's being looked at close up. The room waits meanwhile, so that nobody goes hungry.
import ./keeper
import ./rules/family { Name }
import ./rules/loom { ClothName }

pub type CloseUp = silk(Name) | loom | cloth(ClothName)

pub var subject: CloseUp? = none

// Without the save, a change of windows could put the moth back in the cocoon.
pub fn look_at(chosen: CloseUp) {
  @subject = chosen
  keeper.catch_up_and_save()
}

pub fn look_away() { @subject = none }

// Another window may clear a skein away, and a rescue may lose a cocoon.
task look_away_when_gone {
  run while @subject is some(shown) and is_gone(shown)

  look_away()
}

fn is_gone(shown: CloseUp) -> Bool {
  match shown {
    :silk(name) => keeper.farm.cocoon_of(name) is none and keeper.farm.skein_of(name) is none
    :loom => false
    :cloth(name) => keeper.farm.loom.cloth_named(name) is none
  }
}

// The buttons under a skein or a cloth.
pub view ShelvedFooter(on.save_picture) {
  <footer>
    <button class="ghost" on.click={await on.save_picture()}>"Save a picture"</button>
    <button class="primary" autofocus on.click={look_away()}>"Put it on the shelf"</button>
  </footer>
}
