// A card for each silkworm, with its meals and the button that feeds it.
import ./feeding
import ./focus
import ./keeper
import ./rules/silkworm { Silkworm, leaves_to_outgrow, lifetime_leaves }
import ./words

pub view Cards() {
  <ul class="cards" aria-label="Silkworms">
    for i, worm in keeper.farm.worms key i { <Card worm={worm}/> }
  </ul>
}

view Card(worm: Silkworm) {
  family = worm.name.family
  name = worm.name.text()
  is_egg = worm.stage == :egg
  action = if is_egg { "Hatch" } else { "Feed" }

  <li class="worm {family.name}" class.needy={worm.is_hungry() or worm.stage == :seeking}>
    <h2>{name}<small>" spins a {family.pattern}"</small></h2>
    <p>{words.status(worm)}</p>
    <button
      class="small"
      aria-label="{action} {name}"
      disabled={not is_egg and not worm.wants_leaf()}
      on.click={feeding.tend(family)}
    >
      {action}
    </button>
    <Meals worm={worm}/>
  </li>
}

// One place for each leaf of its life, with a gap at each molt.
view Meals(worm: Silkworm) {
  <ol class="meals" aria-label="{worm.eaten} of {lifetime_leaves} leaves eaten">
    for index in 0..lifetime_leaves {
      meal = worm.meals.get(index)
      <li
        class.waiting={meal is not none and index >= worm.eaten}
        class.eaten={index < worm.eaten}
        class.lean={meal?.is_lean else false}
        class.after-molt={[0, 1, 2, 3].any(molts => leaves_to_outgrow(molts) == index)}
        style.background-color={meal?.dye.color}
        title={meal?.dye.label}
      ></li>
    }
  </ol>
}

pub view Chores() {
  <div class="chores">
    <button id="feed-everyone" on.click={feeding.feed_everyone()}>"Give everyone a leaf"</button>
    for cocoon in keeper.farm.cocoons key cocoon.spinner.text() {
      <button class="primary unwind" on.click={focus.open_close_up(event, :silk(cocoon.spinner))}>
        "Unwind {cocoon.spinner.text()}'s {cocoon.shape.label}"
      </button>
    }
  </div>
}
