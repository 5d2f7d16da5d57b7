// Asks about the song, and where the shot falls in it.
import ../rules/shot_list { Own, Shared }
import ../rules/tapping { Taps }
import ./shared_answers { SharedAnswers }

pub view SongQuestions(edit own: Own, edit common: Shared) {
  var taps = Taps()

  fn tap() {
    @taps.add(Clock.now())
    if @taps.tempo() is some(tempo) { @common.tempo = tempo }
  }

  <SharedAnswers>
    <div class="fields">
      <label>"Tempo in BPM" <input inputmode="decimal" value={edit @common.tempo}/></label>
      <button type="button" on.click={tap()}>"Tap the beat"</button>
    </div>
    <p class="hint">"Give the tempo of the record, or tap along to a few of its beats."</p>
    <div class="fields">
      <label>
        <span>"Bar 1 starts at " <small>"0 to 600 s"</small></span>
        <input
          type="number"
          min="0"
          max="600"
          step="0.001"
          aria-label="Bar 1 starts at, in seconds"
          value={edit @common.bar_one_at}
        />
      </label>
      <label>
        "Beats in a bar" <input type="number" min="1" max="12" value={edit @common.beats_per_bar}/>
      </label>
    </div>
    <p class="hint">"Find bar 1 in your recording. The cues take one steady tempo from there."</p>
  </SharedAnswers>
  <div class="fields">
    <label>
      <span>"Start bar " <small>"1 to 999"</small></span>
      <input type="number" min="1" max="999" aria-label="Start bar" value={edit @own.start_bar}/>
    </label>
    <label>
      "Bars in the shot" <input type="number" min="1" max="500" value={edit @own.bars}/>
    </label>
    <label>
      "Bars of count-in" <input type="number" min="0" max="8" value={edit @own.count_in_bars}/>
    </label>
  </div>
  <p class="hint">"The camera rolls through the count-in, so it's part of each take."</p>
}
