import browser
import random
import ./paint/brush
import ./paint/slice { Slice }
import ./rules/stain { Stain, board_size }

fn sample_stain() -> Stain {
  var rng = random.new(4)
  stain.grow([:fork, :ring, :island, :spiral, :serpent], edit rng)
}

view Page() {
  <main>
    <canvas
      style.width="720px"
      role="img"
      aria-label="A sliced mushroom"
      on.mount={Slice(sample_stain()).paint(brush.prepare(element, board_size))}
    ></canvas>
  </main>
}
