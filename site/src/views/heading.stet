// Every screen's heading. It takes the focus as it appears, so that a screen reader announces each
// new step.
pub view Heading(title: Str, detail: Str) {
  <hgroup key={title}>
    <h1 tabindex="-1" autofocus>{title}</h1>
    <p>{detail}</p>
  </hgroup>
}
