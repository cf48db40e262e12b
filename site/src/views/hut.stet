// A visit to the oracle's hut.
import ../paint/annotation { Annotation }
import ../paint/glyph
import ../rules/circling { Catch, Circled }
import ../rules/point { Point }
import ../rules/stain { Stain }
import ../rules/visit { Visit }
import ./board { Board, Tool }
import ./motion
import ./speech { Plea }
import ./stage { Onward, Stage }

pub view Hut(visit: Visit) {
  var bloom = 0.0
  var circled: Circled? = none
  var last_catch: Catch? = none

  live tool: Tool = if @bloom == 0.0 {
    :knife
  } else if @bloom == 1.0 {
    :pencil
  } else {
    :hands_off
  }

  action cut() {
    skip if running

    if @bloom == 0.0 { await motion.animate(2200ms, share => @bloom = share) }
  }

  fn take_catch(caught: Catch) {
    @last_catch = caught
    if caught is :one(chosen) { @circled = chosen }
  }

  fn use_tool(line: [Point]) {
    if @tool == :knife { cut() }
    if @tool == :pencil { take_catch(circling.judge(visit.stain, line)) }
  }

  <Stage>
    view picture() {
      <Board
        stain={visit.stain}
        annotations={own_circle(visit.stain, @circled)}
        bloom={@bloom}
        tool={@tool}
        on.stroke={use_tool(value)}
      />
    }
    view opening() {
      <Plea villager={visit.trouble.villager} setting={setting(visit)} words={visit.trouble.plea}/>
    }
    if cut.running {
      <p class="aside">"The blue is coming up…"</p>
    } else if @bloom == 0.0 {
      <Onward label="Slice the mushroom" on.press={cut()}/>
    } else {
      <SignButtons
        stain={visit.stain}
        chosen={@circled?.index}
        hint={hint(@last_catch)}
        on.choose={take_catch(:one(circling.neatly(visit.stain, value)))}
      />
    }
  </Stage>
}

// These do the same as drawing, for a keyboard or an unsteady hand.
view SignButtons(stain: Stain, chosen: Int?, hint: Str, on.choose: Int) {
  if not hint.is_empty() { <p class="hint">{hint}</p> }
  <div class="signs" role="group" aria-label="Signs in the stain">
    for index, mark in stain.marks key index {
      <button class="choice" aria-pressed={chosen == index} on.click={on.choose(index)}>
        <svg viewBox="-12 -12 24 24" aria-hidden="true"><path d={glyph.path(mark.sign)}/></svg>
        {mark.sign.name}
      </button>
    }
  </div>
}

fn hint(caught: Catch?) -> Str {
  match caught {
    none => "Draw a circle round one of the dark shapes, or pick it here."
    some(:nothing) => "There is no sign there. Circle one of the dark shapes."
    some(:several) => "One sign at a time, oracle. Draw a smaller circle."
    some(:one(_)) => ""
  }
}

fn setting(visit: Visit) -> Text {
  companion = visit.companion else return "has come to your hut alone"
  "has come with {companion.called}, who is listening"
}

fn own_circle(stain: Stain, circled: Circled?) -> List<Annotation> {
  chosen = circled else return []
  mark = stain.marks[chosen.index]
  [annotation.by_oracle(mark, chosen.line, mark.sign.with_article())]
}
