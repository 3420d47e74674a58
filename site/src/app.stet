import ./checklist { Checklist }
import ./guide { Guide }
import ./meadow { Meadow }
import ./scenery { Scenery }
import ./toolbar { Toolbar }

view Page() {
  <div class="page dark">
    <Scenery/>
    <header>
      <hgroup>
        <h1>"Every Flush Just Once"</h1>
        <p>"Color the herd so that every run of three appears exactly once."</p>
      </hgroup>
    </header>
    <main>
      <div class="play"><Meadow/><Toolbar/></div>
      <aside><Guide/><Checklist/></aside>
    </main>
  </div>
}
