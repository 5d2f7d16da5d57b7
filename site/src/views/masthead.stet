// The title, and the examples to start from.
import ../rules/examples { Example }

pub view Masthead(on.example: Example, children: view()) {
  <header class="masthead">
    <hgroup>
      <h1>"Slow Motion " <em>"in Sync"</em></h1>
      <p>"Shoot fast, play the song faster, and she drifts with her lips on every word."</p>
    </hgroup>
    <div class="earlier">children()</div>
    <div class="examples" role="group" aria-labelledby="examples">
      <span id="examples">"Examples"</span>
      for example in Example.all {
        <button type="button" class="small" on.click={on.example(example)}>{example.label}</button>
      }
    </div>
  </header>
}
