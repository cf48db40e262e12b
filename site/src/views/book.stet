// The end of the tale: the finished handbook.
import ../rules/legacy { Legacy }
import ../rules/tale { Tale }
import ../rules/villager { Villager }
import ./chapters { Chapters }
import ./masthead
import ./quarrels { GreatQuarrels }
import ./speech { Portrait }

pub view Book(tale: Tale) {
  <article class="paper">
    <TitlePage summary={legacy.of(tale)} troubles={tale.decisions.size}/>
    <Chapters lore={tale.lore}/>
    <GreatQuarrels quarrels={tale.quarrels}/>
    <footer>
      <p class="aside">
        "Where this book appears to contradict itself, the fault is the reader’s."
      </p>
      <div class="actions">
        <button class="primary" on.click={Window.print()}>"Print the handbook"</button>
        <button class="choice" on.click={masthead.ask_to_start_over()}>
          "Try another village"
        </button>
      </div>
    </footer>
  </article>
}

view TitlePage(summary: Legacy, troubles: Int) {
  <div class="title-page">
    <p class="eyebrow" tabindex="-1" autofocus>"Handed down from time immemorial (Monday)"</p>
    <h2>"The True and Ancient Art of the " <em>"Blue Mushroom"</em></h2>
    <div class="authors">
      for villager in Villager.all { <Portrait villager={villager} mood={:glad}/> }
    </div>
    <p class="aside">"as set down by the whole village, in the tradition known as"</p>
    <h3>{summary.school.title}</h3>
    <p class="creed">{summary.school.creed}</p>
    <dl>
      <div><dt>"Fortunes told"</dt><dd>{summary.fortunes_told}</dd></div>
      <div><dt>"Contradictions"</dt><dd>{summary.contradictions}</dd></div>
      <div><dt>"Decided without you"</dt><dd>{summary.decided_alone}</dd></div>
      <div><dt>"Happy endings"</dt><dd>"{summary.happy_endings} of {troubles}"</dd></div>
    </dl>
  </div>
}
