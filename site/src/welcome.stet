// What a visitor sees.
import ./sign_in { SignInForm }

pub view Welcome() {
  <div class="welcome">
    <div class="stack">
      <h1>"Which Acronym Is That?"</h1>
      <p class="muted">
        "The same letters mean different things down the corridor. Paste a memo, say who wrote it, and read it their way."
      </p>
      <div class="specimen">
        <span class="letters headword">"PO"</span>
        <ol>
          <li><em>"Finance."</em> " Purchase order"</li>
          <li><em>"Engineering."</em> " Product owner"</li>
          <li><em>"Mail room."</em> " Post office"</li>
        </ol>
      </div>
    </div>
    <SignInForm/>
  </div>
}
