// Small views that several screens use.
import icons { Icon }
import /share/likeness { Light }
import /share/signal { Card, Kind, Standing, Version }
import ./drawing/diver { describe, Diver }

pub table dive_label(light: Light) -> Literal {
  :day   => "Day dive"
  :night => "Night dive"
}

pub view LightSwitch(edit light: Light) {
  <div class="segmented" role="group" aria-label="Light">
    <button type="button" aria-pressed={@light == :day} on.click={@light = :day}>
      <Icon name={icons.sun}/>"By day"
    </button>
    <button type="button" aria-pressed={@light == :night} on.click={@light = :night}>
      <Icon name={icons.moon}/>"At night"
    </button>
  </div>
}

pub view SafetyBadge(kind: Kind) {
  if kind == :safety {
    <span class="badge danger"><Icon name={icons.life_buoy}/>"Safety"</span>
  }
}

pub view NightFormBadge(version: Version, light: Light) {
  if version.night_form_in(light) is not none {
    <span class="badge night-form"><Icon name={icons.flashlight}/>"Night form"</span>
  }
}

pub view StandingBadge(standing: Standing) {
  match standing {
    :never_approved => <span class="badge warning">"Not in use yet"</span>
    :in_use(_) => <span class="badge success">"In use"</span>
    :retired(_) => <span class="badge">"Retired"</span>
  }
}

pub view DayAndNight(version: Version) {
  <div class="day-and-night">
    <figure>
      <Diver gesture={version.gesture} light={:day}/><figcaption>"By day"</figcaption>
    </figure>
    <figure>
      <Diver gesture={version.gesture_in(:night)} light={:night}/>
      <figcaption>"At night " <NightFormBadge version={version} light={:night}/></figcaption>
    </figure>
  </div>
}

pub view SignalGrid(cards: [Card], light: Light, ...ul) {
  <ul class="signal-grid" ...>
    for card in cards { <SignalCard card={card} light={light}/> }
  </ul>
}

// `children` go under the name.
pub view SignalCard(card: Card, light: Light, children: view()) {
  live gesture = card.version.gesture_in(light)
  live tip = card.version.tip_in(light)

  <li class="signal-card">
    <Diver gesture={@gesture} light={light}/>
    <h3><a href="/signals/{card.id}">{card.version.name}</a></h3>
    <NightFormBadge version={card.version} light={light}/>
    children()
    <p>{describe(@gesture, light)}</p>
    if not @tip.is_blank() { <p class="muted">{@tip}</p> }
  </li>
}

// Without <bdi>, names that are read from the right would swap places.
pub view Names(cards: [Card]) {
  for at, card in cards {
    if at > 0 { ", " }
    <bdi>{card.version.name}</bdi>
  }
}
