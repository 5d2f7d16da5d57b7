// Sets apart the questions whose answers hold for every shot in the list.
import icons { Icon }

pub view SharedAnswers(children: view()) {
  <fieldset class="shared">
    <legend><Icon name={icons.layers}/>"Shared by all shots"</legend>
    children()
  </fieldset>
}
