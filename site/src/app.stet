import ./game
import ./views/masthead { Masthead }
import ./views/prologue { Prologue }
import ./views/hut { Hut }

view Page() {
  <div class="page light">
    <Masthead/>
    <main key={game.current.turn}>
      scene = game.current.scene
      if scene.ongoing_visit() is some(visit) { <Hut visit={visit} scene={scene}/> }
      if scene is :prologue { <Prologue/> }
    </main>
  </div>
}
