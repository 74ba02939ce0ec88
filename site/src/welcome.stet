// What a visitor sees before they've signed in.
import icons { Icon }
import ./sign_in { SignInForm }

pub view Welcome() {
  <main class="welcome">
    <div class="pitch">
      <span class="symbol"><Icon name={icons.bed_single}/></span>
      <h1>"What would have opened a bed?"</h1>
      <p>
        "A dog and a curfew. A partner and a flight of stairs. When two things stand in the way, removing one of them isn't enough."
      </p>
      <p>
        "Outreach workers tally the obstacles behind each failed placement, without names or notes. Shelters see which changes would help, and which would help only together."
      </p>
    </div>
    <SignInForm/>
  </main>
}
