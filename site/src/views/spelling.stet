// Where the oracle mends a slip in a meaning of their own.
import browser
import ../game { FallenBehind }
import ../rules/correction { Refusal }
import ../rules/meaning { Meaning }
import ../wording/in_handbook
import ../wording/phrases

pub view Spelling(meaning: Meaning) {
  var is_open = false
  var was_opened = false

  <div class="spelling">
    if @is_open {
      <SpellingForm meaning={meaning} on.close={@is_open = false}/>
    } else {
      <button
        class="choice small"
        aria-description="{phrases.quoted(meaning)}, so {meaning.counsel.advice}"
        autofocus={@was_opened}
        on.click={
          @is_open = true
          @was_opened = true
        }
      >
        "Correct the spelling"
      </button>
    }
  </div>
}

view SpellingForm(meaning: Meaning, on.close) {
  var words = copy meaning.words
  var refusal: Text? = none
  var form: HTMLFormElement? = none

  // The same meaning may be corrected under another sign, or in another tab, while this is open.
  task follow_corrections {
    restart on meaning

    @words = meaning.words
  }

  // On a phone, the buttons or a refusal could be pushed off the screen.
  task stay_in_sight {
    restart on @words, @refusal, @form is none

    await next_draw()
    if @form is some(form) { form.scroll_into_view(block: :nearest) }
  }

  fn save() {
    game.correct(meaning, @words) catch reason {
      @refusal = match reason {
        Refusal(why) => in_handbook.refusal(why)
        FallenBehind(_) => "The tale had moved on in another tab. Look it over, and save again."
      }

      return
    }

    on.close()
  }

  // Escape would otherwise close the whole handbook.
  <form on.mount={@form = element} on.submit={save()} on.keydown.escape.prevent={on.close()}>
    // Unlike an input, this wraps, so a phone shows all of the words.
    <textarea
      aria-label="Spelling"
      aria-invalid={@refusal is not none}
      rows="1"
      enterkeyhint="done"
      autocapitalize="none"
      autofocus
      value={edit @words}
      on.input={@refusal = none}
      on.keydown.enter.prevent={save()}
    ></textarea>
    <div class="row">
      <button class="choice">"Save"</button>
      <button type="button" class="choice" on.click={on.close()}>"Cancel"</button>
    </div>
    if @refusal is some(refusal) { <p role="alert">{refusal}</p> }
  </form>
}
