// The map's title, with the town's accounts and chronicle as they stood in the year that's shown.
import ../rules/era { Era }
import ../story/chronicle
import ./calendar
import ./session
import ./shelf

pub view Cartouche() {
  <section class="panel cartouche">
    if shelf.trouble is some(trouble) { <p class="trouble" role="alert">{trouble.notice}</p> }
    <div class="contents">
      if session.is_founded {
        lots = session.world.lot_count_in(calendar.month)
        <h1>{session.world.name_of(:market(0))} " " <span>"{calendar.year}"</span></h1>
        <p class="subtitle">"{Era.at(calendar.month).title} · {lots.with_noun("lot", "lots")}"</p>
        <Ledger/>
        <Chronicle/>
      } else {
        <h1>"Town From a Crossroads"</h1>
        <p class="subtitle">
          "Paint rivers and hills if you like. Then tap a market onto the land, and watch eight centuries go by."
        </p>
      }
    </div>
  </section>
}

view Ledger() {
  treasury = session.world.treasury_in(calendar.month)

  <dl class="ledger">
    <Sum label="Founding purse" crowns={treasury.purse}/>
    <Sum label="+ Taxes" crowns={treasury.taxes}/>
    <Sum label="− Construction" crowns={treasury.construction}/>
    <Sum label="Treasury" crowns={treasury.balance}/>
  </dl>
}

view Sum(label: Str, crowns: Int) {
  <div><dt>{label}</dt><dd>{crowns.with_commas()}</dd></div>
}

view Chronicle() {
  live entries = chronicle.of(session.world)

  <details class="chronicle" open>
    <summary>"Chronicle"</summary>
    <ol tabindex="0">
      for k, entry in reverse @entries key k {
        if entry.month > calendar.month { continue }
        <li><b>"{era.year_of(entry.month)}"</b>" "<span>{entry.text}</span></li>
      }
    </ol>
  </details>
}
