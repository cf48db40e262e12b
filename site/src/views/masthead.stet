import icons { Icon }
import widgets/dialog
import ../game
import ../rules/reading { Day }

pub action ask_to_start_over() {
  skip if running

  is_sure = await dialog.confirm(
    "Leave for another village?",
    detail: "This week and its handbook will be forgotten.",
    accept: "Leave",
    decline: "Stay",
    is_destructive: true,
  )
  if is_sure { game.start_over() }
}

pub view Masthead() {
  live today = game.current.day()

  <header>
    <h1>"The " <em>"Blue"</em> " Mushroom Oracle"</h1>
    <ol aria-label="The week">
      for day in Day.all {
        <li class.past={Int(day) < Int(@today)} aria-current={day == @today}>
          if day == @today { {day.called} } else { {day.called[..1]} }
        </li>
      }
    </ol>
    if game.current.scene is not :prologue {
      <div class="tools">
        <button aria-label="Start over" on.click={ask_to_start_over()}>
          <Icon name={icons.rotate_ccw}/><span>"Start over"</span>
        </button>
      </div>
    }
  </header>
}
