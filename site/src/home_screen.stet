// The first screen that a member sees.
import ./layout { Shell }

view HomeScreen() at "/" in Shell {
  <main class="flow">
    <header>
      <h1>"Your games"</h1>
      <a class="button primary" href="/new">"Host a game"</a>
    </header>
  </main>
}
