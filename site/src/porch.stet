// The frame around the screens that a visitor can see.
import ./layout { Layout }

pub view PorchLayout(children: view()) in Layout { <Porch>children()</Porch> }

pub view Porch(children: view()) {
  <div class="porch">
    <aside>
      <div>
        <p class="name">"Quayside"</p>
        <p class="motto">"Cargo space, passed from hand to hand."</p>
        <p>
          "Captains offer their holds, brokers add their commission, and traders get the best price that reaches them. Your contacts stay your own."
        </p>
      </div>
      <Dhow/>
    </aside>
    <main class="flow">children()</main>
  </div>
}

view Dhow() {
  <svg viewBox="0 0 480 250" aria-hidden="true">
    <circle class="sun" cx="372" cy="92" r="44"/>
    <path class="sail" d="M96 150Q190 52 322 10Q286 92 304 162Q200 146 96 150Z"/>
    <path class="spar" d="M84 160Q188 48 330 6M226 190L214 60"/>
    <path class="crates" d="M160 174h24v16h-24zM188 168h26v22h-26zM246 174h30v16h-30z"/>
    <path class="hull" d="M72 164Q130 190 200 188H300V174H352L334 226H140Q104 204 72 164Z"/>
    <path class="sea far" d="M0 214q30-10 60 0t60 0t60 0t60 0t60 0t60 0t60 0t60 0V250H0Z"/>
    <path class="sea" d="M0 230q30 10 60 0t60 0t60 0t60 0t60 0t60 0t60 0t60 0V251H0Z"/>
  </svg>
}
