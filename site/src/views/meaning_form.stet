// Where the oracle picks a meaning, or makes one up.
import ../direction
import ../rules/handbook
import ../rules/meaning { Counsel, Meaning }
import ../rules/reading { Reading }
import ../rules/sign { Sign }
import ../wording/at_visit

pub view MeaningForm(sign: Sign, past: List<Reading>, on.pronounce: Meaning) {
  var words = ""
  var counsel = Counsel.bold
  var last_seen = List<Meaning>()

  live in_use = meaning.suggestions
    + handbook.meanings_in(past).filter(used => not meaning.suggestions.has(used))
  live draft = meaning.coin(@words, @counsel, @in_use)
  live on_record = past.map(reading => copy reading.meaning)

  // If the meaning in the field is corrected, pronouncing it mustn't bring the slip back.
  task follow_corrections {
    restart on @on_record

    if meaning.coin(@words, @counsel, @last_seen) is some(held)
        and @last_seen.find(held) is some(id)
        and @on_record.get(id) is some(now)
        and now != held {
      @words = now.words
    }

    @last_seen = @on_record
  }

  fn pick(choice: Meaning) {
    @words = choice.words
    @counsel = choice.counsel
  }

  <form on.submit={if @draft is some(draft) { on.pronounce(draft) }}>
    <p class="aside precedent">{at_visit.precedent(sign, past)}</p>
    <div class="suggestions">
      for kind in Counsel.all {
        <span class="eyebrow">{kind.advice}</span>
        <div role="group" aria-label={kind.advice}>
          for choice in @in_use.filter(used => used.counsel == kind) key choice.words {
            <button
              type="button"
              class="choice"
              dir="auto"
              aria-pressed={@draft == choice}
              on.click={pick(choice)}
            >
              {direction.without_controls(choice.words)}
            </button>
          }
        </div>
      }
    </div>
    <div class="sentence">
      <span>"It means"</span>
      <input
        aria-label="It means"
        placeholder="whatever you like"
        autocomplete="off"
        maxlength={meaning.longest_words}
        value={edit @words}
      />
      <span>"so"</span>
      <select aria-label="Counsel" value={edit @counsel}>
        for kind in Counsel.all { <option value={kind.name}>{kind.advice}</option> }
      </select>
    </div>
    <button class="primary" disabled={@draft is none}>"Pronounce it"</button>
  </form>
}
