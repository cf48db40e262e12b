// Slicing a mushroom, whether the oracle holds the knife or a villager does.
import ./motion
import ./stage { Onward }

const bloom_time = 2200ms

// `is_sliced` is for a scene that opens on a mushroom that has already been cut.
pub helper slicing(is_sliced: Bool = false) {
  var share_done = 0.0

  // It runs from 0, when the mushroom is whole, to 1, when its stain has fully come up.
  pub live bloom = if is_sliced { 1.0 } else { @share_done }
  pub live is_under_way = cut.running

  pub action cut() {
    skip if running

    if @bloom == 0.0 {
      await motion.animate(bloom_time, share => @share_done = share)
    }
  }
}

// Offers to slice the mushroom, and shows the children once its stain has come up.
pub view OnceSliced(mushroom: slicing, cue: Str, children: view()) {
  if mushroom.is_under_way {
    <p class="aside">"The blue is coming up…"</p>
  } else if mushroom.bloom == 0.0 {
    <Onward label={cue} on.press={mushroom.cut()}/>
  } else {
    children()
  }
}
