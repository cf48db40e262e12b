// The handbook's last chapter, which lists the quarrels that are over.
import ../rules/quarrel { PastQuarrel, Side }
import ../wording/in_handbook
import ../wording/phrases

pub view GreatQuarrels(quarrels: List<PastQuarrel>) {
  if not quarrels.is_empty() {
    <section class="quarrels" aria-label="The Great Quarrels">
      <div class="heading">
        <h3>"The Great Quarrels"</h3>
        <p class="aside">"Set down so that they may never be forgotten, or forgiven."</p>
      </div>
      <ol>
        for i, past in quarrels key i { <Account past={past}/> }
      </ol>
    </section>
  }
}

view Account(past: PastQuarrel) {
  quarrel = past.quarrel

  <li>
    <p class="eyebrow">{quarrel.day.called}</p>
    <h4>"{phrases.parties(quarrel)}, over {quarrel.sighting().sign().with_article()}"</h4>
    for side in Side.all { <p>{in_handbook.side_of_quarrel(quarrel.party(side))}</p> }
    <p class="ending">{in_handbook.end_of_quarrel(past)}</p>
  </li>
}
