// The questions about a shot, a topic at a time.
import icons { Icon }
import widgets/tabs
import ../rules/bodies { Body }
import ../rules/shot_list { Own, Shared, whole_shot }
import ./camera_questions { CameraQuestions }
import ./feel_questions { FeelQuestions }
import ./lamp_questions { LampQuestions }
import ./lyric_questions { LyricQuestions }
import ./shared_answers { SharedAnswers }
import ./song_questions { SongQuestions }

pub table Topic | label: Str {
  feel          | "Feel"
  song          | "Song"
  lyric         | "Lyric"
  camera        | "Camera"
  lights        | "Lights"
}

pub view Questions(
  edit own: Own,
  edit common: Shared,
  title: Str,
  edit topic: Topic,
  on.typical_camera: Body,
) {
  <section class="questions panel" aria-label="Your shot">
    <div class="fields naming">
      <label>
        <span>"Name " <small>"up to 40 characters"</small></span>
        <input aria-label="Name" placeholder={title} value={edit @own.name}/>
      </label>
      <label>
        <span>"Takes " <small>"1 to 99"</small></span>
        <input type="number" min="1" max="99" aria-label="Takes" value={edit @own.takes}/>
      </label>
    </div>
    <tabs.Tabs
      id="topics"
      aria-label="Topics"
      items={Topic.all}
      selected={@topic}
      on.select={@topic = value}
    >
      view label(item) {
        <TopicIcon topic={item}/>
        {item.label}
      }
    </tabs.Tabs>
    <tabs.Panel id="topics" class="topic">
      match @topic {
        :feel => <FeelQuestions own={edit @own} common={edit @common}/>
        :song => <SongQuestions own={edit @own} common={edit @common}/>
        :lyric => <LyricQuestions
          line={edit @own.line.value}
          singer_pace={edit @common.singer_pace}
          song={whole_shot(@common, @own).song}
        />
        :camera => <SharedAnswers>
          <CameraQuestions gear={edit @common.camera} on.typical={on.typical_camera(value)}/>
        </SharedAnswers>
        :lights => <LampQuestions lights={edit @own.lamps}/>
      }
      if Topic.all.get(Int(@topic) + 1) is some(next) {
        <button type="button" class="next" on.click={@topic = next}>
          "Next: {next.label}"
          <Icon name={icons.arrow_right}/>
        </button>
      }
    </tabs.Panel>
  </section>
}

view TopicIcon(topic: Topic) {
  match topic {
    :feel => <Icon name={icons.feather}/>
    :song => <Icon name={icons.music}/>
    :lyric => <Icon name={icons.mic_vocal}/>
    :camera => <Icon name={icons.video}/>
    :lights => <Icon name={icons.lightbulb}/>
  }
}
