// The recipes, as a row of buttons.
import ../rules/recipes
import ../state/band
import ../state/plates

pub view Menu() {
  <div class="recipes" role="group" aria-labelledby="menu-title">
    <span id="menu-title">"On the menu"</span>
    for recipe in recipes.menu {
      <button
        aria-pressed={plates.counts.sorted() == recipe.counts}
        on.click={band.serve(recipe.counts)}
      >
        "{recipe.name} "<b>{recipes.write(recipe.counts, separator: ":")}</b>
      </button>
    }
  </div>
}
