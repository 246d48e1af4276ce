// What a visitor sees first.
import icons { Icon }
import ./layout { Brand }
import ./sign_in { SignInForm }

pub view Welcome() {
  <main class="welcome">
    <div class="stack">
      <Brand/>
      <h1>"Find the fault in minutes"</h1>
      <ul>
        <li><Icon name={icons.timer}/>"Try the quickest, most telling checks first."</li>
        <li>
          <Icon name={icons.skip_forward}/>"Skip any that you don't like. You won't be asked again."
        </li>
        <li>
          <Icon name={icons.headset}/>"Still stuck? A technician sees everything you've tried."
        </li>
      </ul>
    </div>
    <SignInForm/>
  </main>
}
