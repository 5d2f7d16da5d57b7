// The page, which holds the one shot that's being planned. All else is worked out from that.
import ./rules/adviser
import ./rules/shot { Shot }
import ./views/questions { Questions, Topic }
import ./views/set_card { SetCard }

var shot = Shot {}
var topic = Topic.feel
live setting = adviser.choose(@shot)

view Page() {
  <div class="page dark">
    <header class="masthead">
      <hgroup>
        <h1>"Slow Motion " <em>"in Sync"</em></h1>
        <p>"Shoot fast, play the song faster, and she drifts with her lips on every word."</p>
      </hgroup>
    </header>
    <main class="desk">
      <Questions plan={edit @shot} topic={edit @topic}/>
      <div class="answers">
        if @setting is some(setting) { <SetCard shot={@shot} setting={setting}/> }
      </div>
    </main>
  </div>
}
