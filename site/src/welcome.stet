// What a visitor sees, whichever screen they came for.
import ./drawing { Drawing }
import ./ideas { last_gig }
import ./layout { Logo }
import ./sign_in { SignInForm }

pub view Welcome() {
  live setup = last_gig.setup

  <main class="welcome">
    <div class="stack">
      <Logo/>
      <h1>"The Panel in Between"</h1>
      <p class="lead">
        "A relay comic that starts with its first and last panels. You and your friends work out what happened in between, one move at a time."
      </p>
      <div class="teaser">
        <Drawing cast={@setup.cast} panel={@setup.opening}/>
        <span aria-hidden="true">"?"</span>
        <Drawing cast={@setup.cast} panel={@setup.ending}/>
      </div>
    </div>
    <SignInForm/>
  </main>
}
