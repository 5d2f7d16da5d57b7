// Lays out the page. open_list.stet holds what it shows, and actions.stet has what its buttons do.
import widgets/toasts
import ./actions
import ./address
import ./open_list { OpenShotQuestions }
import ./rules/line { Need }
import ./rules/phrase { Phrase }
import ./saving
import ./views/alternatives { Alternatives }
import ./views/blocked { Blocked }
import ./views/click_track { BrowserSpeaker, Speaker }
import ./views/earlier_shots { EarlierShots }
import ./views/lyric_questions
import ./views/masthead { Masthead }
import ./views/preview { Preview }
import ./views/printed_list { PrintedList }
import ./views/pulses { Pulses }
import ./views/questions { Topic }
import ./views/set_card { SetCard }
import ./views/sharing { BrowserCopier, Copier, ListSharing }
import ./views/shot_rows { ShotRows }
import ./views/song_player { SongPlayer }
import ./views/take_player { BrowserTurntable, Turntable }
import ./views/verdict_bar { VerdictBar }

with Copier = BrowserCopier {}, Speaker = BrowserSpeaker {}, Turntable = BrowserTurntable {}

var topic = Topic.feel

live row = open_list.sheet[open_list.open]
live shot = open_list.shot
live setting = @row.setting()

fn go_to_lyric(need: Need) {
  @topic = :lyric
  Window.focus(lyric_questions.field_for(need))
}

view Page() {
  <div class="page dark">
    <Masthead on.example={actions.load_example(value)}>
      <EarlierShots
        lists={saving.history.entries
          .map(entry => entry.list)
          .filter(other => other != open_list.list)}
        on.choose={actions.bring_back(value)}
      />
    </Masthead>
    if address.is_link_unreadable {
      <p class="alert warning" role="alert">
        "That link couldn't be read, so this isn't the shot that was shared."
      </p>
    }
    <main class="desk" tabindex="-1">
      <ShotRows
        sheet={open_list.sheet}
        open_id={open_list.open_id}
        on.open={open_list.open_shot(value)}
        on.add={actions.add_shot()}
        on.join={actions.join_shots()}
        on.remove={actions.remove_shot(value)}
        on.move={actions.move_shot(value.from.index, value.to.index)}
      >
        <ListSharing list={open_list.list} sheet={open_list.sheet}/>
      </ShotRows>
      <OpenShotQuestions topic={edit @topic} on.typical_camera={actions.use_camera(value)}/>
      <div class="answers">
        match @row.advice {
          :card(setting) => {
            <Preview phrase={Phrase { song: @shot.song, lyric: @shot.lyric }} setting={setting}/>
            <SetCard
              title={@row.title}
              shot={@shot}
              setting={setting}
              on.unpick={actions.pick_rate(none)}
            />
          }
          :stopped(obstacle) => <Blocked
            sheet={open_list.sheet}
            open={open_list.open}
            obstacle={obstacle}
            on.fix={actions.apply_fix(value)}
            on.give={go_to_lyric(value)}
          />
        }
        <Alternatives
          key={open_list.open_id}
          shot={@shot}
          chosen={@setting}
          on.pick={actions.pick_rate(value)}
        />
        if not @shot.lamps.is_empty() { <Pulses shot={@shot} chosen={@setting}/> }
        if @setting is some(setting) { <SongPlayer row={@row} setting={setting}/> }
      </div>
    </main>
    if sharing.is_printing_list { <PrintedList sheet={open_list.sheet}/> }
    <VerdictBar shot={@shot} advice={@row.advice}/>
    <toasts.ToastList/>
  </div>
}
