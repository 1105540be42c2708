// What someone sees before they've signed in, and before they've been let in.
import ./sign_in { SignInForm }

pub view Welcome() {
  <main class="welcome">
    <div class="stack">
      <img src="/pumpjack.svg" alt="" width="72" height="72"/>
      <h1>"Next Turn"</h1>
      <p>
        "Some jobs come up only a few times a year. Put your name down, and each place goes to whoever has waited longest for it."
      </p>
    </div>
    <SignInForm/>
  </main>
}

pub view WaitingRoom() {
  task live { await Server.follow_changes() }

  <main class="welcome">
    <div class="stack">
      <img src="/pumpjack.svg" alt="" width="72" height="72"/>
      <h1>"You're at the gate"</h1>
      <p>"Your account is made. Ask a senior pumper to let you in, and this page will open up."</p>
      <div><button on.click={Server.sign_out("/")}>"Sign out"</button></div>
    </div>
  </main>
}
