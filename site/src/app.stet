// Ducklings in the Rice. rules/ has the game, art/ paints it, and views/ has the controls.
import widgets/tooltips
import ./game
import ./rules/hillside { Terrace }
import ./views/call_bar { CallBar }
import ./views/picture { Picture }
import ./views/roll_call { RollCall }
import ./views/terrace_card { TerraceCard }
import ./views/top_bar { TopBar }

view Page() {
  <main class="farm {game.phase.name}">
    <TopBar/>
    <div class="outdoors">
      <Picture/>
      if game.phase == :growing { <CallBar/> }
    </div>
    <div class="panel">
      if game.phase == :planning {
        <button class="primary" on.click={game.start_season()}>"Start the season"</button>
      } else {
        for terrace in Terrace.all { <TerraceCard terrace={terrace}/> }
        <RollCall/>
      }
    </div>
    <tooltips.Tooltips/>
  </main>
}
