// What a visitor sees.
import ./labels { color_class }
import ./sign_in { SignInForm }

// A made-up ranking, as each step's color and the height that it reaches.
const stairs = [(0, 20), (1, 36), (2, 48), (0, 58), (2, 66), (1, 84), (0, 100)]
const line_height = 74

pub view Welcome() {
  <main class="welcome">
    <div class="stack">
      <h1>"Budget Steps"</h1>
      <p class="muted">
        "Each department asks for its bare minimum, and then its extras in order. The finance director ranks the steps, and everyone sees where the money runs out."
      </p>
      <div class="stairs" aria-hidden="true">
        for i, (color, height) in stairs key i {
          <span
            class={color_class(color)}
            class.unfunded={height > line_height}
            style.height="{height}%"
          ></span>
        }
        <hr style.bottom="{line_height}%"/>
      </div>
    </div>
    <SignInForm/>
  </main>
}
