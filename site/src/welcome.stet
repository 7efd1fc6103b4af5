// What a visitor sees.
import icons { Icon }
import ./sign_in { SignInForm }

pub view Welcome() {
  <main class="welcome">
    <div class="pitch">
      <p class="wordmark"><Icon name={icons.helicopter}/>"Shared Cattle Helicopter"</p>
      <h1>"One flight out." <br/> "A fair share each."</h1>
      <p>
        "Getting the helicopter to your ranch can cost as much as the muster. Share the trip with your neighbors, and pay for the distance that you add."
      </p>
      <ul>
        <li>
          <Icon name={icons.receipt_text}/>"See your price, and your savings, before you confirm."
        </li>
        <li><Icon name={icons.shield_check}/>"Nobody joins if that would raise your price."</li>
        <li><Icon name={icons.scale}/>"The shares add up to the travel cost, to the cent."</li>
      </ul>
    </div>
    <SignInForm/>
  </main>
}
