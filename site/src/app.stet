import widgets/tabs
import widgets/toasts
import ./arrival  // Its task opens the first herd.
import ./game
import ./checklist { Checklist }
import ./copy_link { BrowserCopier, Copier, CopyLink }
import ./guide { Guide }
import ./help { Help }
import ./keyboard
import ./link_question { LinkQuestion }
import ./meadow { Meadow }
import ./picker { Picker }
import ./scenery { Scenery }
import ./toolbar { Toolbar }

with Copier = BrowserCopier {}

view Page() {
  <div class="page dark" on.keydown={keyboard.hear(event, keyboard.page_commands)}>
    <Scenery/>
    <header>
      <hgroup>
        <h1>"Every Flush Just Once"</h1>
        <p>"Color the herd so that every run of three appears exactly once."</p>
      </hgroup>
      <CopyLink/>
      <div class="menu"><Picker/><Help/></div>
    </header>
    <main>
      <tabs.Panel id="levels" class="table">
        <div class="play"><Meadow key={game.puzzle_id.name()}/><Toolbar/></div>
        <aside><Guide/><Checklist key={game.puzzle_id.name()}/></aside>
      </tabs.Panel>
    </main>
    <LinkQuestion/>
    <toasts.ToastList/>
  </div>
}
