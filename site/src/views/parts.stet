// Small pieces that several steps use.

// A step's title. It's given the focus when the step changes, so that a screen reader reads it.
pub view Heading(over: Str, children: view()) {
  <hgroup class="step-heading">
    <p>{over}</p>
    <h1 id="step-title" tabindex="-1">children()</h1>
  </hgroup>
}

// A button that moves the job on. The next step's button may appear in the same spot, so the second
// click of a double click is ignored.
pub view StepButton(is_primary: Bool = false, on.press, children: view()) {
  <button
    type="button"
    class.primary={is_primary}
    on.click={if event.click_count < 2 { on.press() }}
  >
    children()
  </button>
}
