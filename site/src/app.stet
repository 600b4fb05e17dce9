import ./views/counter { Counter }
import ./views/pancake { Paints }

view Page() {
  <main class="light">
    <Paints/>
    <header>
      <hgroup>
        <h1>"Pancake Polyrhythms"</h1>
        <p>"A chord is a rhythm in a hurry."</p>
      </hgroup>
    </header>
    <Counter/>
  </main>
}
