import ./generator { generate }
import ./meadow { Meadow }
import ./scenery { Scenery }

live puzzle = generate(:easy, 1)

view Page() {
  <div class="page dark">
    <Scenery/>
    <header>
      <hgroup>
        <h1>"Every Flush Just Once"</h1>
        <p>"Color the herd so that every run of three appears exactly once."</p>
      </hgroup>
    </header>
    <main><Meadow puzzle={@puzzle}/></main>
  </div>
}
