// The track, drawn as a newspaper would.
import ../drawing/frame { Canvas, Frame, frame_for }
import ../drawing/paths { outline_path, paths_of }
import ../session
import ./annotations { Annotations }

const wide_canvas = Canvas { width: 720.0, height: 480.0 }

pub view TrackMap() {
  live frame = frame_for(session.pasted_outline, session.outlines.current, wide_canvas)

  <figure class="map">
    <svg
      viewBox="0 0 {@frame.canvas.width} {@frame.canvas.height}"
      role="img"
      aria-label="The track, and the outline around it"
    >
      <Range frame={@frame}/>
      <Track frame={@frame}/>
      <Annotations frame={@frame}/>
    </svg>
    <Legend/>
  </figure>
}

view Range(frame: Frame) {
  <path class="pasted-outline" d={outline_path(session.pasted_outline, frame)}/>
  <path class="current-outline" d={outline_path(session.outlines.current, frame)}/>
  <path class="settled-outline" d={outline_path(session.outlines.settled, frame)}/>
}

view Track(frame: Frame) {
  live paths = paths_of(session.track, session.points, session.decided, frame)

  <path class="steps" d={@paths.steps}/>
  <path class="silent-steps" d={@paths.silent_steps}/>
  <path class="doubtful-steps" d={@paths.doubtful_steps}/>
  <path class="excluded-dots" d={@paths.excluded_dots}/>
  <path class="excluded-dots hollow" d={@paths.excluded_dots}/>
  <path class="dots" d={@paths.dots}/>
}

view Legend() {
  <figcaption>
    <span class="key range">"Range"</span>
    <span class="key doubtful">"Added by doubtful fixes"</span>
    <span class="key pasted">"Outline as pasted"</span>
    <span class="key excluded">"Excluded fix"</span>
  </figcaption>
}
