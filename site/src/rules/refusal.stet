// The reasons that something can't be done. Whatever is refused changes nothing.
pub table Refusal | reason: Str {
  bare_stalk      | "That leaf is still growing back."
  bare_tree       | "The tree is bare. Its leaves will grow back."
  still_an_egg    | "That egg has to hatch before it can eat."
  has_enough      | "That silkworm has all the leaves it will ever need."
  nobody_to_feed  | "Nobody needs a leaf just now."
  twig_too_short  | "That twig is too short. Drag a little farther."
  out_of_twigs    | "You're out of twigs. Take some down first."
  no_clear_space  | "There's no clear space left. Take some twigs down first."
  holds_silk      | "That twig is holding silk. Unwind its cocoon first."
  short_of_silk   | "There isn't enough silk for that piece."
  loom_in_use     | "The loom holds one piece at a time. Finish it or unpick it first."
}
