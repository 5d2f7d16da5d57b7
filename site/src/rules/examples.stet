// Shots to start from, each of which shows a different side of the adviser.
import ./bodies { typical_camera }
import ./camera { Camera }
import ./lamps { Lamp }
import ./line { Line }
import ./shot { Shot }
import ./song { Lyric, Song }

pub table Example | label: Str {
  ballad          | "Ballad"
  confetti        | "Confetti drop"
  rap             | "Rap verse"
  tour            | "Touring rig"
}

pub fn Example.shot(self) -> Shot {
  match self {
    :ballad => Shot {}

    // A long held line leaves room for very slow motion.
    :confetti => Shot {
      feel: :weightless,
      final_rate: :fps_23_976,
      song: Song { tempo: 72, beats_per_bar: 4, bars: 4, count_in_bars: 2 },
      lyric: Lyric {
        line: Line { words: "Hold me in the gold", syllables: 5, beats: 6 },
        singer_pace: 6,
      },
      camera: typical_camera(:cinema),
      lamps: [Lamp(:mains_60), Lamp(:video_wall)],
    }

    // The lyric holds the camera well back from the feel.
    :rap => Shot {
      feel: :underwater,
      final_rate: :fps_25,
      song: Song { tempo: 92, beats_per_bar: 4, bars: 16, count_in_bars: 1 },
      lyric: Lyric {
        line: Line {
          words: "Running up the avenue and never looking back",
          syllables: 13,
          beats: 4,
        },
        singer_pace: 9,
      },
      camera: Camera { rate_control: :any_whole, shutter_control: :angles },
    }

    // American fairy lights on a generator clash with a European stage.
    :tour => Shot { camera: typical_camera(:cinema), lamps: [Lamp(:mains_50), Lamp(:fairy_60)] }
  }
}
