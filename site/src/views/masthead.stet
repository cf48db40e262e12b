import ../game
import ../rules/reading { Day }

pub view Masthead() {
  live today = game.current.day()

  <header>
    <h1>"The " <em>"Blue"</em> " Mushroom Oracle"</h1>
    <ol aria-label="The week">
      for day in Day.all {
        <li class.past={Int(day) < Int(@today)} aria-current={day == @today}>
          if day == @today { {day.called} } else { {day.called[..1]} }
        </li>
      }
    </ol>
  </header>
}
