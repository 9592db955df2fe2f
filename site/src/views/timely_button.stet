import ../state/today

// A button that reads the clock before it acts. state/today.stet says which buttons need to.
pub view TimelyButton(on.press, children: view(), ...button) {
  fn press() {
    today.catch_up()
    on.press()
  }

  <button on.click={press()} ...>children()</button>
}
