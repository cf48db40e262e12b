// The body of the handbook, which has a chapter for each sign that has been read.
import browser
import ../paint/brush
import ../paint/plate
import ../rules/handbook { Chapter, Entry }
import ../rules/lore { Lore }
import ../rules/meaning
import ../rules/villager { Villager }
import ../wording/in_handbook
import ../wording/phrases
import ./spelling { Spelling }

pub view Chapters(lore: Lore) {
  if lore.readings.is_empty() {
    <p class="aside">"The pages are blank. You have not read a single mushroom yet."</p>
  }
  for chapter in handbook.compile(lore.readings) key chapter.sign {
    <section class="chapter" aria-label={chapter.sign.title}>
      <Heading chapter={chapter}/>
      <ol>
        for i, entry in chapter.entries key i {
          <Definition
            entry={entry}
            number={i}
            learners={lore.who_has_learned(chapter.sign, entry.meaning)}
          />
        }
      </ol>
    </section>
  }
}

view Heading(chapter: Chapter) {
  <div class="heading">
    <canvas
      class="close-up"
      role="img"
      aria-label="The first {chapter.sign.name} that was ever read"
      on.mount={await brush.keep_painted(element, plate.size, pen => {
        plate.paint_close_up(pen, chapter.entries[0].readings[0].sighting)
      })}
    ></canvas>
    <h3>{chapter.sign.title}</h3>
    <p class="aside">{chapter.sign.description}</p>
    if chapter.entries.size > 1 { <p class="stamp">"Disputed"</p> }
  </div>
}

table lead_in(number: Int) -> Str {
  0    => "It means"
  1    => "But also"
  2    => "And yet"
  else => "Not to mention"
}

view Definition(entry: Entry, number: Int, learners: List<Villager>) {
  // A slip that's corrected to a suggested meaning loses its button, and the focus comes here.
  <li tabindex="-1">
    <canvas
      class="specimen"
      role="img"
      aria-label="{entry.readings[0].client.called}’s mushroom, with the oracle’s circle"
      on.mount={await brush.keep_painted(element, plate.size, pen => {
        plate.paint_specimen(pen, entry.readings[0])
      })}
    ></canvas>
    <div>
      <p class="eyebrow">{lead_in(number)}</p>
      <h4>{phrases.quoted(entry.meaning)} <small>" so {entry.meaning.counsel.advice}"</small></h4>
      for i, reading in entry.readings key i {
        <p class="occasion">{in_handbook.occasion(reading)}</p>
      }
      if not learners.is_empty() {
        <p class="aside learners">"Known to {phrases.names(learners)}."</p>
      }
    </div>
    if not meaning.suggestions.has(entry.meaning) { <Spelling meaning={entry.meaning}/> }
  </li>
}
