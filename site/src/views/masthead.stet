import icons { Icon }
import widgets/dialog
import ../game
import ../rules/reading { Day }
import ./chapters { Chapters }
import ./presses
import ./quarrels { GreatQuarrels }

pub action ask_to_start_over() {
  skip if running

  presses.wait_until_shown()
  is_sure = await dialog.confirm(
    "Leave for another village?",
    detail: "This week and its handbook will be forgotten.",
    accept: "Leave",
    decline: "Stay",
    is_destructive: true,
  )
  if is_sure { game.start_over() }
}

pub view Masthead() {
  var is_reading_handbook = false

  live today = game.current.day()

  <header>
    <h1>"The " <em>"Blue"</em> " Mushroom Oracle"</h1>
    <ol aria-label="The week">
      for day in Day.all {
        <li class.past={Int(day) < Int(@today)} aria-current={day == @today}>
          if day == @today { {day.called} } else { {day.called[..1]} }
        </li>
      }
    </ol>
    if game.current.scene is not :prologue {
      <div class="tools">
        <button aria-label="Handbook" on.click={@is_reading_handbook = true}>
          <Icon name={icons.book_open}/><span>"Handbook"</span>
        </button>
        <button aria-label="Start over" on.click={ask_to_start_over()}>
          <Icon name={icons.rotate_ccw}/><span>"Start over"</span>
        </button>
      </div>
    }
  </header>
  if @is_reading_handbook { <HandbookSoFar on.close={@is_reading_handbook = false}/> }
}

view HandbookSoFar(on.close) {
  <dialog.Dialog class="paper draft" aria-label="The handbook so far" on.close={on.close()}>
    <div class="draft-title">
      <h2>"The handbook so far"</h2>
      <button class="choice" on.click={on.close()}>"Close"</button>
    </div>
    <Chapters key={game.swaps} lore={game.current.lore}/>
    <GreatQuarrels quarrels={game.current.quarrels}/>
  </dialog.Dialog>
}
