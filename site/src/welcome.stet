// What a visitor sees in place of any screen that needs an account.
import ../../share/board { Board }
import ../../share/ownership { Holders }
import ../../share/territory { Survey, Territory }
import ./mini_map { MiniMap }
import ./sign_in { SignInForm }

const showpiece = Board { shape: :disc, reach: 9, has_wild_prime: true }

// The board as three players would leave it, if each took the smallest prime that was left.
fn showpiece_territory() -> Territory {
  var holders = Holders()
  for turn, prime in showpiece.primes() { holders[prime] = turn % 3 }
  Territory(Survey(showpiece), holders)
}

pub view Welcome() {
  live territory = showpiece_territory()

  <main class="welcome">
    <div class="pitch">
      <div class="showpiece"><MiniMap board={showpiece} territory={@territory}/></div>
      <h1>"Land of Complex Primes"</h1>
      <p>
        "Claim a prime, and you have a claim on all its multiples. A territory game on the Gaussian integers, for two to four players. "
        <a href="/rules">"See how it's played."</a>
      </p>
    </div>
    <SignInForm/>
  </main>
}
