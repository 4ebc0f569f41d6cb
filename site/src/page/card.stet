// The card that tells of the house or the street that was tapped.
import icons { Icon }
import ./looking
import ./session

pub view Card() {
  place = looking.place else return
  about = place.article(session.world)

  <aside class="panel place" aria-live="polite">
    <button class="ghost icon small" aria-label="Close" on.click={looking.look_away()}>
      <Icon name={icons.x}/>
    </button>
    <h2>{about.title}</h2>
    <p class="address">{about.address}</p>
    <p>{about.facts}</p>
    if about.rumor is some(rumor) { <p><i>{rumor}</i></p> }
  </aside>
}
