import ./presses

// The layout of a scene. On a phone, the picture comes between the opening and the rest.
pub view Stage(picture: view(), opening: view(), children: view()) {
  <div class="stage">
    <div class="picture">picture()</div>
    <div class="script paper">
      <div class="opening" tabindex="-1" autofocus>opening()</div>
      <div class="rest" tabindex="-1" aria-live="polite">children()</div>
    </div>
  </div>
}

// The button that carries a scene forward.
pub view Onward(label: Str, on.press) {
  <button class="primary onward" on.mount={presses.wait_until_shown()} on.click={on.press()}>
    {label}
  </button>
}
