// Asks about the song, and about its fastest lyric.
import ../rules/card
import ../rules/fraction { whole }
import ../rules/shot { Shot }
import ../rules/song { Lyric, Song }
import ../rules/syllables
import ../rules/tapping { Taps }

pub view SongQuestions(edit plan: Shot) {
  var taps = Taps()

  fn tap() {
    @taps.add(Clock.now())
    if @taps.tempo() is some(tempo) { @plan.song.tempo = tempo }
  }

  <div class="fields">
    <label>"Tempo in BPM" <input inputmode="decimal" value={edit @plan.song.tempo}/></label>
    <button type="button" on.click={tap()}>"Tap the beat"</button>
  </div>
  <p class="hint">"Give the tempo of the record, or tap along to a few of its beats."</p>
  <div class="fields">
    <label>
      <span>"Bar 1 starts at " <small>"0 to 600 s"</small></span>
      <input
        type="number"
        min="0"
        max="600"
        step="0.001"
        aria-label="Bar 1 starts at, in seconds"
        value={edit @plan.bar_one_at}
      />
    </label>
    <label>
      <span>"Start bar " <small>"1 to 999"</small></span>
      <input type="number" min="1" max="999" aria-label="Start bar" value={edit @plan.start_bar}/>
    </label>
  </div>
  <div class="fields">
    <label>
      "Bars in the shot" <input type="number" min="1" max="500" value={edit @plan.song.bars}/>
    </label>
    <label>
      "Beats in a bar" <input type="number" min="1" max="12" value={edit @plan.song.beats_per_bar}/>
    </label>
  </div>
  <div class="fields">
    <label>
      "Bars of count-in"
      <input type="number" min="0" max="8" value={edit @plan.song.count_in_bars}/>
    </label>
  </div>
  <p class="hint">"The camera rolls through the count-in, so it's part of each take."</p>
}

pub view LyricQuestions(edit lyric: Lyric, track: Song) {
  <label>
    "The fastest line"
    <input
      maxlength="200"
      value={@lyric.words}
      on.input={@lyric = syllables.reworded(@lyric, value)}
    />
  </label>
  <div class="fields">
    <label>
      "Its syllables"
      // A line that's guessed keeps its count if the field is cleared, and any other loses it.
      if syllables.can_guess(@lyric.words) and @lyric.syllables is some(count) {
        <input type="number" min="1" max="200" value={edit count}/>
      } else {
        <input id="count" type="number" min="1" max="200" value={edit @lyric.syllables}/>
      }
    </label>
    <label>
      "Beats that it spans" <input type="number" min="1" max="64" value={edit @lyric.beats}/>
    </label>
  </div>
  <p class="hint">
    if syllables.can_guess(@lyric.words) {
      "The syllables are guessed from English spelling, so correct them to what she sings."
    } else {
      "This line's syllables can't be guessed, so give what she sings."
    }
    " If the line rushes in one place, give just that part."
  </p>
  <label>
    "Her top pace, in syllables a second"
    <input inputmode="decimal" value={edit @lyric.singer_pace}/>
  </label>
  <p class="hint">"Talk runs at about 4 or 5, and fast rap at 8 or more."</p>
  if @lyric.is_counted() {
    <p class="readout" id="headroom">
      "On the record this line runs at {card.syllables_a_second(@lyric.pace_at(track, whole(1)).decimal_rounded_up(1))}. She can sing it at up to {@lyric.top_speed(track).decimal_rounded_down(2)}× speed."
    </p>
  }
}
