// The questions about a shot, a topic at a time.
import icons { Icon }
import widgets/tabs
import ../rules/bodies { Body }
import ../rules/shot { Shot }
import ./camera_questions { CameraQuestions }
import ./feel_questions { FeelQuestions }
import ./lamp_questions { LampQuestions }
import ./song_questions { LyricQuestions, SongQuestions }

pub table Topic | label: Str {
  feel          | "Feel"
  song          | "Song"
  lyric         | "Lyric"
  camera        | "Camera"
  lights        | "Lights"
}

pub view Questions(edit plan: Shot, edit topic: Topic, on.typical_camera: Body) {
  <section class="questions panel" aria-label="Your shot">
    <tabs.Tabs
      id="topics"
      aria-label="Topics"
      items={Topic.all}
      selected={@topic}
      on.select={@topic = value}
    >
      view label(item) {
        <TopicIcon topic={item}/>
        {item.label}
      }
    </tabs.Tabs>
    <tabs.Panel id="topics" class="topic">
      match @topic {
        :feel => <FeelQuestions plan={edit @plan}/>
        :song => <SongQuestions plan={edit @plan}/>
        :lyric => <LyricQuestions lyric={edit @plan.lyric} track={@plan.song}/>
        :camera => <CameraQuestions gear={edit @plan.camera} on.typical={on.typical_camera(value)}/>
        :lights => <LampQuestions lights={edit @plan.lamps}/>
      }
      if Topic.all.get(Int(@topic) + 1) is some(next) {
        <button type="button" class="next" on.click={@topic = next}>
          "Next: {next.label}"
          <Icon name={icons.arrow_right}/>
        </button>
      }
    </tabs.Panel>
  </section>
}

view TopicIcon(topic: Topic) {
  match topic {
    :feel => <Icon name={icons.feather}/>
    :song => <Icon name={icons.music}/>
    :lyric => <Icon name={icons.mic_vocal}/>
    :camera => <Icon name={icons.video}/>
    :lights => <Icon name={icons.lightbulb}/>
  }
}
