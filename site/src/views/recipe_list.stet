// The buttons for the recipes, and for the tour of them.
import icons { Icon }
import ../controls/recipes { Recipe }
import ../session

// Each sketch is an SVG path, 56 wide and 24 high.
table sketch_of(recipe: Recipe) -> Str {
  :line  => "M4 14 Q28 8 52 14"
  :waves => "M4 12 Q10 0 16 12 T28 12 T40 12 T52 12"
  :loops => "M3 19 C24 19 24 5 16 5 S8 19 28 19 S48 5 40 5 S32 19 53 19"
  :coils => "M5 20 c17 0 15 -16 8 -16 s-9 16 2 16 s15 -16 8 -16 s-9 16 2 16 s15 -16 8 -16 s-9 16 2 16 s15 -16 8 -16 s-9 16 8 16"
  :roses => "M28 12 a2 2 0 0 1 4 0 a4.5 4 0 0 1 -9 0 a7 6 0 0 1 14 0 a9.5 8.5 0 0 1 -19 0 a12 10.5 0 0 1 23 -4"
  :tower => "M19 19 q9 6 18 0 M20 14.5 q8 6 16 0 M21 10 q7 6 14 0 M22 6 q6 5 12 0 q-3 -2 -5 -5 q-2 4 -7 5"
}

pub view RecipeList() {
  <div class="recipes">
    for recipe in Recipe.all {
      <button
        class="plain"
        aria-pressed={session.decorator.is_following(recipe)}
        on.click={session.follow(recipe)}
      >
        <svg viewBox="0 0 56 24" aria-hidden="true"><path d={sketch_of(recipe)}/></svg>
        {recipe.label}
      </button>
    }
  </div>
}

pub view TourButton() {
  <button class="ghost small" on.click={session.toggle_tour()}>
    if session.is_touring {
      <Icon name={icons.square}/>
      "Stop the show"
    } else {
      <Icon name={icons.play}/>
      "Play them all"
    }
  </button>
}
