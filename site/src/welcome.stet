// What someone sees before they're in the class.
import ./sign_in { SignInForm }

pub view Welcome() {
  <main class="welcome">
    <section class="pitch">
      <CafeWall/>
      <p class="eyebrow">"Every one of these rows is level"</p>
      <h1>"Strongest Illusion Contest"</h1>
      <p>
        "Build an optical illusion on paper and register it. Your classmates compare it with a few others, side by side, until it finds its place in the ranking."
      </p>
    </section>
    <SignInForm/>
  </main>
}

pub view WaitingRoom() {
  <main class="waiting-room">
    <CafeWall/>
    <h1>"You're on the list"</h1>
    <p>
      "Ask your instructor to let you into the class. The contest will appear here when they do."
    </p>
    <p>
      <a href="/account">"Check your name"</a>
      " now, since only an instructor can change it after that."
    </p>
  </main>
}

// The café wall illusion, in which staggered tiles make level lines seem to slope.
view CafeWall() {
  <div class="cafe-wall" role="img" aria-label="Rows of black and white tiles that seem to slope">
    for row, shift in [0, 10, 20, 10, 0, 10, 20] key row {
      <div style.background-position="{shift}px 0"></div>
    }
  </div>
}
