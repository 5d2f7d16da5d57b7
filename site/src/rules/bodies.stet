// Typical cameras to start from. None of them is a real model.
import ./camera { Camera }
import ./menus { ShutterTime }

pub table Body | label: Str   | description: Str {
  phone        | "Phone"      | "With a manual app"
  mirrorless   | "Mirrorless" | "A menu of times"
  cinema       | "Cinema"     | "Any rate to 120"
  high_speed   | "High speed" | "Any rate to 1,000"
}

pub table typical_camera(body: Body) -> Camera {
  :phone      => Camera { rates: [:fps_24, :fps_25, :fps_30, :fps_48, :fps_50, :fps_60, :fps_120, :fps_240], shutter_control: :times, times: ShutterTime.all }
  :mirrorless => Camera { shutter_control: :times }
  :cinema     => Camera { rate_control: :any_whole }
  :high_speed => Camera { rate_control: :any_whole, top_rate: 1000 }
}
