import widgets/tooltips
import ./state/keys
import ./views/counter { Counter }
import ./views/pancake { Paints }

view Page() {
  <main class="light" on.keydown={keys.key_down(event)} on.keyup={keys.key_up(event)}>
    <Paints/>
    <header>
      <hgroup>
        <h1>"Pancake Polyrhythms"</h1>
        <p>"A chord is a rhythm in a hurry."</p>
      </hgroup>
    </header>
    <Counter/>
    <tooltips.Tooltips/>
  </main>
}
