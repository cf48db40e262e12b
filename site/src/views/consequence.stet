import ../paint/portrait { Mood }
import ../rules/trouble { Luck, Outcome }
import ../rules/villager { Villager }
import ./speech { Speech }

table mood_after(luck: Luck) -> Mood {
  :well  => :glad
  :oddly => :puzzled
  :badly => :glum
}

// What came of a villager's decision.
pub view Consequence(villager: Villager, outcome: Outcome) {
  <div class="consequence went-{outcome.luck.name}">
    <Speech villager={villager} mood={mood_after(outcome.luck)} is_lead={true}>
      <p class="eyebrow">"It goes {outcome.luck.name}"</p>
      <p class="story">{outcome.story}</p>
    </Speech>
  </div>
}
