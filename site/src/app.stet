import widgets/dialog
import ./game
import ./views/masthead { Masthead }
import ./views/prologue { Prologue }
import ./views/hut { Hut }

// A tale is never thrown away without asking.
claim before game.start_over() { dialog.confirm returned true }

view Page() {
  <div class="page light">
    <Masthead/>
    <main key={game.turn_key}>
      scene = game.current.scene
      if scene.ongoing_visit() is some(visit) { <Hut visit={visit} scene={scene}/> }
      if scene is :prologue { <Prologue/> }
    </main>
    <dialog.ConfirmDialog/>
  </div>
}
