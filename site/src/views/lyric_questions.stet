// Asks about the shot's fastest line, and how fast she can sing.
import ../rules/card
import ../rules/fraction { whole }
import ../rules/line { Line, Need }
import ../rules/reasons
import ../rules/song { Lyric, Pace, Song }
import ../rules/syllables
import ./shared_answers { SharedAnswers }

// The id of the field in which she gives it.
pub table field_for(need: Need) -> HtmlName {
  :line  => "line"
  :count => "count"
}

pub view LyricQuestions(edit line: Line, edit singer_pace: Pace, song: Song) {
  live lyric = Lyric { line: @line, singer_pace: @singer_pace }
  live guess = syllables.guess(@line.words)

  <label>
    "The fastest line"
    <input
      id={field_for(:line)}
      maxlength="200"
      value={@line.words}
      on.input={@line = @line.reworded(value)}
    />
  </label>
  <div class="fields">
    <label>"Its syllables" <CountField line={edit @line} can_guess={@guess is not none}/></label>
    <label>
      "Beats that it spans" <input type="number" min="1" max="64" value={edit @line.beats}/>
    </label>
  </div>
  <p class="hint">
    if @line.syllables is none and @guess is some(guess) {
      {reasons.ask_again(guess)}
    } else if @guess is not none or @line.is_blank() {
      "The syllables are guessed from English spelling, so correct them to what she sings."
    } else {
      "This line's syllables can't be guessed, so give what she sings."
    }
    " If the line rushes in one place, give just that part."
  </p>
  <SharedAnswers>
    <label>
      "Her top pace, in syllables a second"
      <input inputmode="decimal" value={edit @singer_pace}/>
    </label>
    <p class="hint">"Talk runs at about 4 or 5, and fast rap at 8 or more."</p>
  </SharedAnswers>
  if @line.is_counted() {
    pace = @lyric.pace_at(song, whole(1)).decimal_rounded_up(1)
    <p class="readout" id="headroom">
      "On the record this line runs at {card.syllables_a_second(pace)}. She can sing it at up to {@lyric.top_speed(song).decimal_rounded_down(2)}× speed."
    </p>
  }
}

// She either corrects a count or is asked for one. The two differ in what an empty or refused entry
// does, which Stet decides by the type that the input is tied to, so each has its own input. One
// input that put the count back by hand would lose Stet's notice of what was refused.
view CountField(edit line: Line, can_guess: Bool) {
  // Her first digit gives the line a count, but she's still being asked until she leaves.
  var is_answering = false

  fn take_answer() {
    if @line.syllables is some(count) { @line = @line.answered(count) }
  }

  if can_guess and not @is_answering and @line.syllables is some(count) {
    // A correction that's cleared leaves the count as it was.
    <input type="number" min="1" max="200" value={edit count} on.input={take_answer()}/>
  } else {
    // An answer that's cleared leaves the line with no count.
    <input
      id={field_for(:count)}
      type="number"
      min="1"
      max="200"
      value={edit @line.syllables}
      on.input={take_answer()}
      on.focus={@is_answering = true}
      on.blur={@is_answering = false}
    />
  }
}
