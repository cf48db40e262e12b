import random
import ../game
import ../paint/annotation { Annotation }
import ../rules/circling
import ../rules/stain { Stain }
import ./board { Board }
import ./stage { Onward, Stage }

fn supper() -> Stain {
  var rng = random.new(4)
  stain.grow([:fork, :ring, :island, :spiral, :serpent], edit rng)
}

fn musings(sample: Stain) -> List<Annotation> {
  [(0, "a journey?"), (2, "a false friend?"), (4, "…soup?")].map(((index, words)) => {
    annotation.by_oracle(sample.marks[index], circling.neatly(sample, index).line, words: words)
  })
}

pub view Prologue() {
  live sample = supper()

  <Stage>
    view picture() { <Board stain={@sample} annotations={musings(@sample)}/> }
    view opening() {
      if game.is_stand_in {
        <p class="lost-save">"Your saved tale couldn’t be read, so this is a new one."</p>
      }
      <p class="eyebrow">"A tale in seven days"</p>
      <h2>"You only said it to be interesting."</h2>
    }
    <p>
      "Certain mushrooms turn blue when they are cut. Last night, in the tavern, you let it be "
      "known that the stains tell the future, and that you can read them."
    </p>
    <p>"This morning there is a line outside your hut."</p>
    <ol>
      <li><strong>"Slice"</strong> " a mushroom for each villager."</li>
      <li><strong>"Circle"</strong> " a shape in the stain."</li>
      <li><strong>"Say"</strong> " what it means. Anything will do."</li>
    </ol>
    <p>
      "They will act on whatever you tell them. Unfortunately, they will also remember it, and "
      "they talk."
    </p>
    <Onward label="Open the door" on.press={game.play(:go_on)}/>
  </Stage>
}
