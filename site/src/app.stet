// The page, which holds the list of shots, and which is open. All else is worked out from those.
import widgets/toasts
import ./address
import ./rules/bodies { Body }
import ./rules/call_sheet
import ./rules/earlier { History, Kind }
import ./rules/fixes { Fix }
import ./rules/joining
import ./rules/line { Need }
import ./rules/phrase { Phrase }
import ./rules/reasons
import ./rules/shot { Shot }
import ./rules/shot_list { ShotId, ShotList, list_of_one }
import ./saving
import ./views/alternatives { Alternatives }
import ./views/blocked { Blocked }
import ./views/click_track { BrowserSpeaker, Speaker }
import ./views/earlier_shots { EarlierShots }
import ./views/lyric_questions
import ./views/masthead { Masthead }
import ./views/preview { Preview }
import ./views/printed_list { PrintedList }
import ./views/pulses { Pulses }
import ./views/questions { Questions, Topic }
import ./views/set_card { SetCard }
import ./views/sharing { BrowserCopier, Copier, ListSharing }
import ./views/shot_rows { ShotRows }
import ./views/song_player { SongPlayer }
import ./views/take_player { BrowserTurntable, Turntable }
import ./views/verdict_bar { VerdictBar }

with Copier = BrowserCopier {}, Speaker = BrowserSpeaker {}, Turntable = BrowserTurntable {}

// A change that the page made to several answers at once.
data Replacement {
  before: ShotList,
  was_open: ShotId,
  history: History,
  after: ShotList,
  message: Text,
}

var list = address.linked_list else saving.saved_list

// What this tab last opened or saved. A saved list that differs from it isn't the one being edited.
var edited_from = @list
var is_unsaved = false
var open_id = @list.shots[0].id
var topic = Topic.feel
var replacement: Replacement? = none

live open = @list.place_of(@open_id)
live shot = @list.shot(@open)
live sheet = call_sheet.rows(@list)
live setting = @sheet[@open].setting()
live obstacle = @sheet[@open].obstacle()

// Opening a link doesn't overwrite the saved list. The first edit does, and drops the stale link.
task save_edits {
  restart on @list

  if @list == @edited_from and not @is_unsaved { return }
  @is_unsaved = not saving.save(@list, @edited_from)
  if not @is_unsaved { @edited_from = @list }
  address.drop_link()
}

// Going to a list's link, or back from one, doesn't load the page again, so this does as much.
task follow_link {
  restart on address.link

  if not address.take_change() { return }
  opened = address.linked_list else saving.saved_list
  (@list, @edited_from, @open_id) = (opened, opened, opened.shots[0].id)
  @is_unsaved = false
}

// `at` is the place of the shot to open.
fn replace_list(after: ShotList, kind: Kind, message: Str, at: Int = 0) {
  if after == @list { return }
  @replacement = Replacement {
    before: @list,
    was_open: @open_id,
    history: saving.history,
    after,
    message,
  }

  saving.set_aside(@list, kind, after)
  (@list, @open_id) = (after, after.shots[at].id)
}

fn replace_shot(after: Shot, message: Str) {
  replace_list(@list.with_shot(@open, after), :copied, message, at: @open)
}

fn bring_back(list: ShotList) {
  replace_list(list, :replaced, "Brought back an earlier {list.noun()}.")
}

fn apply_fix(fix: Fix) {
  replace_shot(fix.applied_to(@shot), reasons.describe_fix(@shot, fix))
}

// Going from one typical camera to another loses nothing.
fn use_camera(body: Body) {
  camera = bodies.typical_camera(body)
  if Body.all.any(other => bodies.typical_camera(other) == @shot.camera) {
    @list.shared.camera = camera
  } else {
    replace_shot(Shot { ..@shot, camera }, "Replaced your camera with “{body.label}”.")
  }
}

fn add_shot() {
  at = @open
  @list.add_after(at)
  @open_id = @list.shots[at + 1].id
  Window.scroll_into_view("shot-{@open_id}")
}

// If it's the open shot that goes, the next one opens, or else the last.
fn remove_shot(id: ShotId) {
  at = @list.place_of(id)
  var after = copy @list
  after.remove(at)
  to_open = if id == @open_id { min(at, after.shots.size - 1) } else { after.place_of(@open_id) }
  replace_list(after, :copied, "Removed “{@list.title(at)}”.", at: to_open)
}

fn join_shots() {
  after = joining.join_next(@list, @open) catch refusal {
    return toasts.show(joining.explain(@list, @open, refusal), kind: :warning)
  }

  replace_list(after, :copied, joining.announce(@list, @open, after), at: @open)
}

fn go_to_lyric(need: Need) {
  @topic = :lyric
  Window.focus(lyric_questions.field_for(need))
}

// Undo is withdrawn at the next edit, which it would otherwise erase.
task offer_undo {
  restart on @replacement, @list

  offer = copy (@replacement else return)
  if offer.after == @list and await toasts.show_with_button(offer.message, "Undo") {
    saving.put_back(offer.history)
    (@list, @open_id) = (offer.before, offer.was_open)
  }

  @replacement = none
}

view Page() {
  <div class="page dark">
    <Masthead
      on.example={replace_list(
        list_of_one(value.shot()),
        :replaced,
        "Loaded the example “{value.label}”.",
      )}
    >
      <EarlierShots
        lists={saving.history.entries.map(entry => entry.list).filter(other => other != @list)}
        on.choose={bring_back(value)}
      />
    </Masthead>
    if address.is_link_unreadable {
      <p class="alert warning" role="alert">
        "That link couldn't be read, so this isn't the shot that was shared."
      </p>
    }
    <main class="desk" tabindex="-1">
      <ShotRows
        sheet={@sheet}
        open_id={@open_id}
        on.open={@open_id = value}
        on.add={add_shot()}
        on.join={join_shots()}
        on.remove={remove_shot(value)}
        on.move={@list.move(value.from.index, value.to.index)}
      >
        <ListSharing list={@list} sheet={@sheet}/>
      </ShotRows>
      <Questions
        key={@open_id}
        own={edit @list.shots[@open]}
        common={edit @list.shared}
        title={@list.title(@open)}
        topic={edit @topic}
        on.typical_camera={use_camera(value)}
      />
      <div class="answers">
        if @setting is some(setting) {
          <Preview phrase={Phrase { song: @shot.song, lyric: @shot.lyric }} setting={setting}/>
          <SetCard
            title={@list.title(@open)}
            shot={@shot}
            setting={setting}
            on.unpick={@list.shots[@open].picked_rate = none}
          />
        }
        if @obstacle is some(obstacle) {
          <Blocked
            sheet={@sheet}
            open={@open}
            obstacle={obstacle}
            on.fix={apply_fix(value)}
            on.give={go_to_lyric(value)}
          />
        }
        <Alternatives
          key={@open_id}
          shot={@shot}
          chosen={@setting}
          on.pick={@list.shots[@open].picked_rate = value}
        />
        if not @shot.lamps.is_empty() { <Pulses shot={@shot} chosen={@setting}/> }
        if @setting is some(setting) { <SongPlayer row={@sheet[@open]} setting={setting}/> }
      </div>
    </main>
    if sharing.is_printing_list { <PrintedList sheet={@sheet}/> }
    <VerdictBar shot={@shot} setting={@setting} obstacle={@obstacle}/>
    <toasts.ToastList/>
  </div>
}
