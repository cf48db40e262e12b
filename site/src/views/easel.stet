// A picture that moves, and so is painted over and over from layers that are slow to make.
import browser
import ../paint/brush { Pen }

// `on.paint` runs once the layers have been made, and whenever `pose` changes.
pub helper easel<Layers: Copy + Owned, Pose: Copy + Owned + Equal>(
  pose: Pose,
  on.paint: (Pen, Layers),
) {
  var ready: (Pen, Layers)? = none

  task repaint {
    restart on pose

    if @ready is some(tools) { on.paint(tools) }
  }

  // A restart of the graphics wipes the canvas and its layers, though the pose stays the same.
  pub fn hold(canvas: HTMLCanvasElement, size: F64, make_layers: fn() -> Layers) {
    await brush.keep_painted(canvas, size, pen => {
      @ready = (pen, make_layers())
      repaint.restart()
    })
  }
}
