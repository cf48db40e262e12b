import ./game
import ./views/masthead { Masthead }
import ./views/prologue { Prologue }
import ./views/hut { Hut }

view Page() {
  <div class="page light">
    <Masthead/>
    <main key={game.current.turn}>
      match game.current.scene {
        :visit(visit) => <Hut visit={visit}/>
        else => <Prologue/>
      }
    </main>
  </div>
}
