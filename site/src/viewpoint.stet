// Moves the camera after the glint.
import ./camera { Camera }
import ./frames { Frames }
import ./game
import ./playback

pub var current = camera.whole_room
pub var is_following = not Window.matches_media("(prefers-reduced-motion: reduce)")

live is_under_way = game.phase is :riding | :paused or playback.is_rewound

live goal: Camera = if @is_following and @is_under_way {
  camera.following(playback.glint.place, playback.glint.material)
} else {
  camera.whole_room
}

pub fn toggle_following() { @is_following = not @is_following }

task drift {
  run while @current != @goal

  var frames = Frames()
  loop {
    now = await Window.next_frame()
    @current = @current.eased_toward(@goal, frames.seconds_at(now))
  }
}

// Aiming and arranging can't wait for the camera, since the room would slide about under the
// pointer.
task cut_to_whole_room {
  run while game.phase is :aiming | :arranging

  @current = camera.whole_room
}
