// The answers that the oracle can choose from, to an objection or at a hearing.
import ./presses

pub view Answers(children: view()) {
  <div class="answers" role="group" aria-label="Your answer" on.mount={presses.wait_until_shown()}>
    children()
  </div>
}

pub view Retort(tactic: Str, words: Str, on.press) {
  <button class="choice" on.click={on.press()}>
    <span class="eyebrow">{tactic}</span>
    <span>"“{words}”"</span>
  </button>
}
