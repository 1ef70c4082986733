// The controls under the hill. They let a finger draw, send the riders down, and move through their
// day.
import icons { Icon }
import ../rules/timetable { clock_face }
import ../state/carving
import ../state/replay

pub view Transport() {
  <div class="transport">
    <button class="draw" aria-pressed={carving.can_finger_draw} on.click={carving.toggle_drawing()}>
      <Icon name={icons.pencil}/>"Draw"
    </button>
    <button class="primary" on.click={replay.play_or_pause()}>
      if replay.is_playing {
        <Icon name={icons.pause}/>"Pause"
      } else if replay.is_current and not replay.is_over {
        <Icon name={icons.play}/>"Carry on"
      } else if replay.is_current {
        <Icon name={icons.rotate_ccw}/>"Watch again"
      } else {
        <Icon name={icons.play}/>"Send the riders"
      }
    </button>
    <span class="clock">{clock_face(replay.minute)}</span>
    <input
      type="range"
      aria-label="Time of day"
      aria-valuetext={clock_face(replay.minute)}
      min="0"
      max={max(replay.end, 1)}
      disabled={not replay.is_current}
      value={if replay.is_current { replay.now } else { 0 }}
      on.input={replay.seek(value)}
    />
    <button
      class="ghost pace"
      aria-label="Playback speed {replay.pace}×"
      on.click={replay.change_pace()}
    >
      "{replay.pace}×"
    </button>
    <button
      class="ghost skip"
      disabled={replay.is_current and replay.is_over}
      on.click={replay.skip_to_evening()}
    >
      <Icon name={icons.sunset}/>"Skip to sunset"
    </button>
  </div>
}
