import browser
import widgets/dialog
import ./game
import ./rules/correction
import ./rules/script { Script }
import ./views/book { Book }
import ./views/evening { Evening }
import ./views/hearing { Hearing }
import ./views/home { Farewell, Home }
import ./views/masthead { Masthead }
import ./views/presses
import ./views/prologue { Prologue }
import ./views/hut { Hut }

// Start over always asks first.
claim before game.start_over() { dialog.confirm returned true }

// A tale is never respelled with words that were refused.
claim before Script.respelled(_, slip, mended) { correction.mend(slip: slip) returned mended }

view Page() {
  <div class="page light" on.mount={presses.drop_unseen(element)}>
    <Masthead/>
    <main key={game.turn_key} on.mount={presses.wait_until_shown()}>
      scene = game.current.scene
      match scene {
        :prologue => <Prologue/>
        :evening => <Evening day={game.current.day()} lore={game.current.lore}/>
        :home(home) => <Home home={home}/>
        :hearing(_) | :judged(_) => if scene.ongoing_hearing() is some(quarrel) {
          <Hearing quarrel={quarrel} scene={scene}/>
        }
        :farewell(belief) => <Farewell belief={belief}/>
        :handbook => <Book tale={game.current}/>
        else => if scene.ongoing_visit() is some(visit) { <Hut visit={visit} scene={scene}/> }
      }
    </main>
    <dialog.ConfirmDialog/>
  </div>
}
