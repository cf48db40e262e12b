// The canvas on which a mushroom is sliced.
import browser
import ../paint/brush { Pen }
import ../paint/slice { Slice }
import ../rules/stain { Stain, board_size }

// `bloom` runs from 0, when the mushroom is whole, to 1, when its stain has fully come up.
pub view Board(stain: Stain, bloom: F64 = 1.0) {
  var easel: (Pen, Slice)? = none

  task repaint {
    restart on bloom, @easel is none

    if @easel is some((pen, picture)) { picture.paint(pen, bloom) }
  }

  <canvas
    id="board"
    role="img"
    aria-label={if bloom < 1.0 { "A mushroom on a cutting board" } else { describe(stain) }}
    on.mount={@easel = (brush.prepare(element, board_size), Slice(stain))}
  ></canvas>
}

fn describe(stain: Stain) -> Text {
  marks = stain.marks.map(mark => "{mark.sign.with_article()} {mark.spot.whereabouts}")
  "A sliced mushroom, stained with {marks.join(", ")}"
}
