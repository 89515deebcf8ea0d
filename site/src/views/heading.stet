// A step's title. It's given the focus when the step changes, so that a screen reader reads it.
pub view Heading(over: Str, children: view()) {
  <hgroup class="step-heading">
    <p>{over}</p>
    <h1 id="step-title" tabindex="-1">children()</h1>
  </hgroup>
}
