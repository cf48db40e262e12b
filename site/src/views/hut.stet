// A visit to the oracle's hut.
import ../game
import ../paint/annotation { Annotation }
import ../paint/glyph
import ../rules/circling { Catch, Circled }
import ../rules/lore { Belief }
import ../rules/meaning { Meaning }
import ../rules/point { Point }
import ../rules/stain { Stain }
import ../rules/tale { Aftermath, Scene }
import ../rules/visit { Pronouncement, Visit }
import ../wording/at_visit
import ./board { Board, Tool }
import ./consequence { Consequence }
import ./dispute { Dispute }
import ./meaning_form { MeaningForm }
import ./slicing { OnceSliced, slicing }
import ./speech { Plea, Remark }
import ./stage { Onward, Stage }

pub view Hut(visit: Visit, scene: Scene) {
  var circled: Circled? = none
  var last_catch: Catch? = none

  live mushroom = slicing(is_sliced: scene is not :visit(_))

  // Nobody can point at a sign until it shows.
  live pointers: List<Belief> = if @mushroom.bloom == 1.0 { game.current.beliefs() } else { [] }
  live tool: Tool = if @mushroom.bloom == 0.0 {
    :knife
  } else if @mushroom.bloom == 1.0 and scene is :visit(_) {
    :pencil
  } else {
    :hands_off
  }

  fn take_catch(caught: Catch) {
    @last_catch = caught
    if caught is :one(chosen) { @circled = chosen }
  }

  fn use_tool(line: [Point]) {
    if @tool == :knife { @mushroom.cut() }
    if @tool == :pencil { take_catch(circling.judge(visit.stain, line)) }
  }

  <Stage>
    view picture() {
      <Board
        stain={visit.stain}
        annotations={@pointers.map(annotation.by_villager) + own_circle(scene, @circled)}
        bloom={@mushroom.bloom}
        tool={@tool}
        on.stroke={use_tool(value)}
      />
    }
    view opening() {
      <Plea villager={visit.trouble.villager} setting={setting(visit)} words={visit.trouble.plea}/>
    }
    <OnceSliced mushroom={@mushroom} cue="Slice the mushroom">
      if scene is :aftermath(after) {
        <Parting after={after}/>
      } else if scene is :challenge(challenge) {
        <Dispute challenge={challenge}/>
      } else {
        for belief in @pointers key belief.holder {
          <Remark villager={belief.holder} mood={:eager} words={at_visit.remark(belief)}/>
        }
        <SignButtons
          stain={visit.stain}
          chosen={@circled?.index}
          hint={hint(@last_catch)}
          on.choose={take_catch(:one(circling.neatly(visit.stain, value)))}
        />
        if @circled is some(circled) {
          <MeaningForm
            sign={visit.stain.marks[circled.index].sign}
            past={game.current.lore.readings}
            on.pronounce={pronounce(circled, value)}
          />
        }
      }
    </OnceSliced>
  </Stage>
}

view Parting(after: Aftermath) {
  <p class="declaration">{at_visit.declaration(after.reading)}</p>
  <p class="aside">{at_visit.reception(after, game.current.lore.readings)}</p>
  <Consequence villager={after.reading.client} outcome={after.outcome}/>
  <Onward label="Go on" on.press={game.play(:go_on)}/>
}

// These do the same as drawing, for a keyboard or an unsteady hand.
view SignButtons(stain: Stain, chosen: Int?, hint: Str, on.choose: Int) {
  if not hint.is_empty() { <p class="hint">{hint}</p> }
  <div class="signs" role="group" aria-label="Signs in the stain">
    for index, mark in stain.marks key index {
      <button class="choice" aria-pressed={chosen == index} on.click={on.choose(index)}>
        <svg viewBox="-12 -12 24 24" aria-hidden="true"><path d={glyph.path(mark.sign)}/></svg>
        {mark.sign.name}
      </button>
    }
  </div>
}

fn hint(caught: Catch?) -> Str {
  match caught {
    none => "Draw a circle round one of the dark shapes, or pick it here."
    some(:nothing) => "There is no sign there. Circle one of the dark shapes."
    some(:several) => "One sign at a time, oracle. Draw a smaller circle."
    some(:one(_)) => ""
  }
}

fn setting(visit: Visit) -> Text {
  companion = visit.companion else return "has come to your hut alone"
  "has come with {companion.called}, who is listening"
}

fn own_circle(scene: Scene, circled: Circled?) -> List<Annotation> {
  match scene {
    :visit(current) => {
      chosen = circled else return []
      [annotation.by_oracle(current.stain.marks[chosen.index], chosen.line)]
    }
    :challenge(challenge) => [annotation.of_reading(challenge.spoken)]
    :aftermath(after) => [annotation.of_reading(after.reading)]
    else => []
  }
}

fn pronounce(circled: Circled, meaning: Meaning) {
  game.play(:pronounce(Pronouncement { index: circled.index, circle: circled.line, meaning }))
}
