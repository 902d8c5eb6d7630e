// Ducklings in the Rice. rules/ has the game, art/ paints it, and views/ has the controls.
import widgets/dialog
import widgets/toasts
import widgets/tooltips
import ./commands
import ./game
import ./rules/hillside { Terrace }
import ./views/book { Book }
import ./views/breeders { Breeders }
import ./views/call_bar { CallBar }
import ./views/guide { Guide }
import ./views/market { Market }
import ./views/news_board { NewsBoard }
import ./views/picture { Picture }
import ./views/planner { Glimpse, Planner }
import ./views/results { Crops, Verdict }
import ./views/roll_call { RollCall }
import ./views/shield { Shield }
import ./views/terrace_card { TerraceCard }
import ./views/top_bar { TopBar }
import ./views/year_notice { YearNotice }

// No control starts the farm over without asking.
claim before game.start_over() { dialog.confirm returned true }

view Page() {
  <main class="farm {game.phase.name}" on.keydown={commands.press(event)}>
    <TopBar/>
    if game.phase == :growing { <NewsBoard/> }
    <div class="outdoors">
      <Picture/>
      match game.phase {
        :planning => {
          <Glimpse/>
          <Market/>
        }
        :growing => <CallBar/>
        :harvest => <Crops/>
      }
    </div>
    <div class="panel">
      match game.phase {
        :planning => <Planner/>
        :growing => {
          for terrace in Terrace.all { <TerraceCard terrace={terrace}/> }
          <RollCall/>
        }
        :harvest => {
          <Verdict/>
          <YearNotice lead="Next year will be" kind={game.farm.next_kind()}/>
          <Breeders key={game.year_id}/>
        }
      }
    </div>
    if game.is_reading_guide { <Guide/> }
    if book.is_open { <Book/> }
    <Shield/>
    <dialog.ConfirmDialog/>
    <toasts.ToastList/>
    <tooltips.Tooltips/>
  </main>
}
