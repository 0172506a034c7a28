// What a visitor sees before they sign in.
import icons { Icon }
import ../../share/things { Thing }
import ./sign_in { SignInForm }
import ./thing_icons { ThingLine }

// This is only an illustration. Visitors never see a real tray.
const example: List<Thing> = [
  Thing { id: 1, kind: :laptop, color: :silver, detail: "The one with your fox sticker" },
  Thing { id: 2, kind: :belt, color: :black, detail: "So this one is yours" },
  Thing { id: 3, kind: :charger, color: :white, detail: "And so is this" },
]

pub view Welcome() {
  <main class="welcome">
    <div class="pitch dark">
      <p class="wordmark"><Icon name={icons.inbox}/>"Left in the Same Tray"</p>
      <h1>"Left something at security?"</h1>
      <p>
        "Things that are found together stay together. Tell us everything you're missing, and one thing that's unmistakably yours can bring the rest home."
      </p>
      <ul class="tray-bin things light" aria-label="An example">
        for thing in example { <li><ThingLine thing={thing}/></li> }
      </ul>
    </div>
    <SignInForm/>
  </main>
}
