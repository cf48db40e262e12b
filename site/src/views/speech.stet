import browser
import ../paint/brush
import ../paint/portrait { Mood }
import ../rules/villager { Villager }

pub view Portrait(villager: Villager, mood: Mood) {
  <canvas
    key={(villager, mood)}
    aria-hidden="true"
    on.mount={
      await brush.keep_painted(element, portrait.size, pen => portrait.paint(pen, villager, mood))
    }
  ></canvas>
}

// A villager's face, beside what they say or do.
pub view Speech(villager: Villager, mood: Mood, is_lead: Bool = false, children: view()) {
  <div class="speech" class.lead={is_lead}>
    <Portrait villager={villager} mood={mood}/>
    <div>children()</div>
  </div>
}

pub view Remark(villager: Villager, mood: Mood, words: Str) {
  <Speech villager={villager} mood={mood}>
    <p class="remark"><strong>"{villager.called}:"</strong> " “{words}”"</p>
  </Speech>
}

// The words with which a scene opens.
pub view Plea(villager: Villager, setting: Str, words: Str) {
  <Speech villager={villager} mood={:worried} is_lead={true}>
    <h2>{villager.in_full()}</h2>
    <p class="aside setting">{setting}</p>
  </Speech>
  <p class="plea">"“{words}”"</p>
}
