// The shots that were replaced as a whole, any of which can be brought back.
import icons { Icon }
import widgets/menus
import ../rules/fraction { whole }
import ../rules/shot { Shot }

pub view EarlierShots(shots: List<Shot>, on.choose: Shot) {
  if not shots.is_empty() {
    <menus.Menu class="small">
      view label() {
        <Icon name={icons.history}/>
        "Earlier shots"
      }
      for at, shot in shots key at {
        <menus.MenuItem on.click={on.choose(shot)}><span>{summary(shot)}</span></menus.MenuItem>
      }
    </menus.Menu>
  }
}

fn summary(shot: Shot) -> Text {
  "{shot.feel.label} at {shot.song.tempo_at(whole(1)).decimal(1)} BPM: “{shot.lyric.words}”"
}
