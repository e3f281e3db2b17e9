// What a visitor sees: the point of the book in four drawings, and the way in.
import /share/gesture { Gesture }
import /share/likeness { Light }
import ./drawing/diver { Diver }
import ./sign_in { SignInForm }

const stonefish = Gesture(:fist, :still, :chest, :points)
const low_on_air = Gesture(:fist, :still, :chest, :unused)

pub view Welcome() {
  <main class="welcome">
    <div class="stack">
      <h1>"The Dive Signal Book"</h1>
      <p>
        "Two signals can be clear by day, and the very same once one hand holds a torch. The book finds them before your divers do."
      </p>
      <div class="day-and-night">
        <Example gesture={stonefish} light={:day} caption="“Stonefish”"/>
        <Example gesture={low_on_air} light={:day} caption="“Low on air”"/>
        <Example gesture={stonefish} light={:night} caption="“Stonefish” at night"/>
        <Example gesture={low_on_air} light={:night} caption="“Low on air” at night"/>
      </div>
    </div>
    <SignInForm/>
  </main>
}

view Example(gesture: Gesture, light: Light, caption: Str) {
  <figure><Diver gesture={gesture} light={light}/><figcaption>{caption}</figcaption></figure>
}
