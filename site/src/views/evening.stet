// The end of a day, when the oracle's readings go from house to house.
import browser
import ../game
import ../paint/brush { Pen }
import ../paint/trail { Obstacle, Trail }
import ../paint/valley
import ../paint/village
import ../rules/lore { Lore }
import ../rules/reading { Day }
import ../rules/sign { Sign }
import ../rules/villager { Villager }
import ../wording/at_evening
import ../wording/phrases
import ./easel { easel }
import ./motion
import ./speech { Speech }
import ./stage { Onward, Stage }

table nightfall(day: Day) -> Str {
  :monday    => "You wash the knife. Surely nobody was really listening."
  :tuesday   => "Someone has started chalking the signs on doors."
  :wednesday => "The woods are full of people with baskets."
  :thursday  => "The children have a skipping rhyme about it."
  :friday    => "The smith has sold out of small knives."
  else       => "An old man tells you that it has always been done this way."
}

pub view Evening(day: Day, lore: Lore) {
  <Stage>
    view picture() { <VillageMap day={day} lore={lore}/> }
    view opening() {
      <p class="eyebrow">"{day.called} evening"</p>
      <h2>{nightfall(day)}</h2>
    }
    for i, telling in lore.tellings_on(day) key i {
      <Speech villager={telling.teller} mood={:eager}>
        <p class="telling">{at_evening.gossip(telling, lore)}</p>
      </Speech>
    }
    if lore.tellings_on(day).is_empty() { <p>"Tonight there is nothing new to tell."</p> }
    <p class="aside">
      "Below each house are the signs that its owner has learned, from you or from the neighbors."
    </p>
    <Onward label="Sleep on it" on.press={game.play(:go_on)}/>
  </Stage>
}

view VillageMap(day: Day, lore: Lore) {
  var share_told = 0.0

  live map = easel<Night>(@share_told, on.paint: value.1.paint(value.0, @share_told))

  task gossip { await motion.animate(4s, share => @share_told = share) }

  <canvas
    id="village"
    role="img"
    aria-label={describe(lore)}
    on.mount={await @map.hold(element, valley.size, () => Night(day, lore))}
  ></canvas>
}

// The parts of the map that are worked out once. Each rumor is a sign and the trail that it takes.
type Night { backdrop: Pen, labels: Pen, rumors: List<(Sign, Trail)> }

fn Night.new(day: Day, lore: Lore) -> Night {
  (backdrop, labels) = (brush.layer(valley.size), brush.layer(valley.size))
  valley.paint(backdrop)
  var obstacles = List<Obstacle>()
  for villager in Villager.all {
    signs = lore.signs_known_by(villager)
    village.paint_home(backdrop, villager)
    village.paint_labels(labels, villager, signs)
    obstacles += village.room_for_labels(villager, signs.size)
  }

  rumors = lore.tellings_on(day).map(telling => {
    way = village.trail_between(telling.teller, telling.hearer, obstacles)
    (lore.readings[telling.id].sign(), way)
  })

  Night { backdrop, labels, rumors }
}

// The trails go round the labels. A sign in flight is wider than its trail, so it passes behind
// them.
fn Night.paint(self, pen: Pen, share_told: F64) {
  show_layer(pen, @backdrop)
  progress = List.filled_by(@rumors.size, i => {
    brush.ramp(share_told * F64(@rumors.size), F64(i), F64(i + 1))
  })

  for i, (_, way) in @rumors { village.paint_trail(pen, way, progress[i]) }
  for i, (sign, way) in @rumors { village.paint_rumor(pen, way, sign, progress[i]) }
  show_layer(pen, @labels)
}

fn show_layer(pen: Pen, layer: Pen) { pen.draw_image(layer.canvas, 0, 0, valley.size, valley.size) }

fn describe(lore: Lore) -> Text {
  households = Villager.all.map(villager => {
    signs = lore.signs_known_by(villager).map(sign => "the {sign.name}")
    "{villager.called} knows {if signs.is_empty() { "no signs" } else { phrases.listed(signs) }}."
  })

  "The village at night. {households.join(" ")}"
}
