// The lists that were replaced as a whole, any of which can be brought back.
import icons { Icon }
import widgets/menus
import ../rules/fraction { whole }
import ../rules/shot_list { ShotList }

pub view EarlierShots(lists: List<ShotList>, on.choose: ShotList) {
  if not lists.is_empty() {
    <menus.Menu class="small">
      view label() {
        <Icon name={icons.history}/>
        "Earlier shots"
      }
      for at, list in lists key at {
        <menus.MenuItem on.click={on.choose(list)}><span>{summary(list)}</span></menus.MenuItem>
      }
    </menus.Menu>
  }
}

fn summary(list: ShotList) -> Text {
  first = list.shot(0)
  tempo = "at {first.song.tempo_at(whole(1)).decimal(1)} BPM"
  if list.shots.size > 1 {
    titles = List.filled_by(list.shots.size, at => list.title(at))
    return "{titles.size} shots {tempo}: {titles.join(", ")}"
  }

  "{if first.name.is_blank() { first.feel.label } else { first.name }} {tempo}: “{first.lyric.line.words}”"
}
