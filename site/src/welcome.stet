// What a visitor sees: the idea of the board, beside the form to sign in.
import ./sign_in { SignInForm }

pub view Welcome() {
  <main class="welcome">
    <div class="pitch halftone">
      <h1>"Comic Talk " <span>"without spoilers"</span></h1>
      <p class="bubble">"I follow the magazine, and I have to talk about this week's chapter!"</p>
      <p class="bubble answer">"I wait for the books. Don't you dare."</p>
      <p class="caption">
        "You can both stay. Tick off the issues or volumes that you've finished, in any edition, and you'll see only the talk that your own reading allows."
      </p>
    </div>
    <SignInForm/>
  </main>
}
