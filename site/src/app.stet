// The page, which holds the one shot that's being planned. All else is worked out from that.
import router
import storage
import widgets/toasts
import ./rules/adviser
import ./rules/bodies { Body }
import ./rules/earlier { Earlier }
import ./rules/fixes { Fix }
import ./rules/links
import ./rules/obstacles
import ./rules/phrase { Phrase }
import ./rules/reasons
import ./rules/shot { Shot }
import ./views/alternatives { Alternatives }
import ./views/blocked { Blocked }
import ./views/click_track { BrowserSpeaker, Speaker }
import ./views/earlier_shots { EarlierShots }
import ./views/masthead { Masthead }
import ./views/preview { Preview }
import ./views/pulses { Pulses }
import ./views/questions { Questions, Topic }
import ./views/set_card { SetCard }
import ./views/sharing { BrowserCopier, Copier }
import ./views/song_player { SongPlayer }
import ./views/verdict_bar { VerdictBar }

with Copier = BrowserCopier {}, Speaker = BrowserSpeaker {}

// A change that the page made to several answers at once.
data Replacement { before: Shot, after: Shot, message: Text }

live saved = storage.slot("shot", Shot {})
live kept = storage.slot("earlier", Earlier {})
live link = router.query("shot")
live linked_shot = links.read_shot(@link else "")

var shot = @linked_shot else @saved.value

// What this tab last opened or saved. A saved shot that differs from it isn't the one being edited.
var edited_from = @shot
var topic = Topic.feel
var replacement: Replacement? = none

live setting = adviser.choose(@shot)
live obstacle = obstacles.find(@shot)

// Opening a link doesn't overwrite the saved shot. The first edit does, and drops the stale link.
task save_edits {
  restart on @shot

  if @shot == @edited_from { return }
  @saved.read_again()
  if @saved.value != @edited_from and earlier.is_worth_keeping(@saved.value) {
    set_aside(@saved.value)
    toasts.show("The shot that was saved before is now under “Earlier shots”.")
  }

  @saved.set(@shot)
  @edited_from = @shot
  if @link is not none { router.replace("/") }
}

fn set_aside(take replaced: Shot) { @kept.change(it => it.keep(replaced)) }

fn replace_shot(after: Shot, message: Str) {
  if after == @shot { return }
  set_aside(@shot)
  @replacement = Replacement { before: @shot, after, message }
  @shot = after
}

fn apply_fix(fix: Fix) {
  replace_shot(fix.applied_to(@shot), reasons.describe_fix(@shot, fix))
}

// Going from one typical camera to another loses nothing.
fn use_camera(body: Body) {
  after = Shot { ..@shot, camera: bodies.typical_camera(body) }
  if Body.all.any(other => bodies.typical_camera(other) == @shot.camera) {
    @shot = after
  } else {
    replace_shot(after, "Replaced your camera with “{body.label}”.")
  }
}

fn go_to_count() {
  @topic = :lyric
  Window.focus("count")
}

// Undo is withdrawn at the next edit, which it would otherwise erase.
task offer_undo {
  restart on @replacement, @shot

  offer = copy (@replacement else return)
  if offer.after == @shot and await toasts.show_with_button(offer.message, "Undo") {
    @shot = offer.before
  }

  @replacement = none
}

view Page() {
  <div class="page dark">
    <Masthead on.example={replace_shot(value.shot(), "Loaded the example “{value.label}”.")}>
      <EarlierShots
        shots={@kept.value.shots.filter(other => other != @shot)}
        on.choose={replace_shot(value, "Brought back an earlier shot.")}
      />
    </Masthead>
    if @link is not none and @linked_shot is none {
      <p class="alert warning" role="alert">
        "That link couldn't be read, so this isn't the shot that was shared."
      </p>
    }
    <main class="desk" tabindex="-1">
      <Questions plan={edit @shot} topic={edit @topic} on.typical_camera={use_camera(value)}/>
      <div class="answers">
        if @setting is some(setting) {
          <Preview phrase={Phrase { song: @shot.song, lyric: @shot.lyric }} setting={setting}/>
          <SetCard shot={@shot} setting={setting} on.unpick={@shot.picked_rate = none}/>
        }
        if @obstacle is some(obstacle) {
          <Blocked
            shot={@shot}
            obstacle={obstacle}
            on.fix={apply_fix(value)}
            on.count={go_to_count()}
          />
        }
        <Alternatives shot={@shot} chosen={@setting} on.pick={@shot.picked_rate = value}/>
        if not @shot.lamps.is_empty() { <Pulses shot={@shot} chosen={@setting}/> }
        if @setting is some(setting) { <SongPlayer setting={setting}/> }
      </div>
    </main>
    <VerdictBar setting={@setting} obstacle={@obstacle}/>
    <toasts.ToastList/>
  </div>
}
