// The track, drawn as a newspaper would.
import extra/zoomable { Zoom, Zoomable }
import ../drawing/frame { Canvas, Frame, Pixel, frame_for }
import ../drawing/paths { outline_path, paths_of }
import ../drawing/tightening { partway }
import ../formats { area }
import ../rules/outline { area_of, stretched_to }
import ../session
import ../spotlight
import ./annotations { Annotations, pin_radius }

// A phone gets fewer pixels, so that captions stay large enough to read.
const wide_canvas = Canvas { width: 720.0, height: 480.0 }
const narrow_canvas = Canvas { width: 400.0, height: 400.0 }
const narrow_window = 600
const click_reach = 20.0
const tightening_ms = 700.0

var canvas = wide_canvas

task fit_window {
  loop {
    @canvas = if Window.size().0 < narrow_window { narrow_canvas } else { wide_canvas }
    await Window.wait_for(["resize"])
  }
}

pub view TrackMap() {
  var zoom = Zoom.new()
  live framed = if session.is_none_inside { session.pasted_outline } else { session.inside_outline }
  live frame = frame_for(@framed, session.outlines.current, @canvas)
  live middle = Pixel { x: @zoom.x * @canvas.width, y: @zoom.y * @canvas.height }
  live visible = @frame.zoomed(@middle, @zoom.scale)

  task show_all {
    restart on @frame

    @zoom = Zoom.new()
  }

  task show_spotlight {
    restart on spotlight.position

    position = spotlight.position else return
    if not @canvas.shows(@visible.pixel(session.points[position])) { @zoom = Zoom.new() }
  }

  // The click is given as shares of the picture. A pin takes it before the fixes that it covers.
  fn choose_near(across: F64, down: F64) {
    click = Pixel { x: across * @canvas.width, y: down * @canvas.height }
    gaps = session.points.map(point => @frame.pixel(point).distance_to(click) * @zoom.scale)
    near = List.filled_by(gaps.size, i => i).filter(i => gaps[i] <= click_reach)
    nearest = near.min_by(i => (session.track[i].doubt is none or gaps[i] > pin_radius, gaps[i]))
    spotlight.show(nearest.map(i => session.fixes[i].line))
  }

  <figure class="map">
    <Zoomable label="The track, and the outline around it" zoom={edit @zoom} most={32.0}>
      // From the keyboard, fixes are chosen in the lists.
      <svg
        viewBox="0 0 {@canvas.width} {@canvas.height}"
        role="presentation"
        on.click={choose_near(event.x / event.width, event.y / event.height)}
        style.--hair="{1.0 / @zoom.scale}px"
      >
        // A new deployment moves the middle of the map, so the old outline can't slide to the new.
        <Range frame={@frame} key={session.deployment}/>
        <Track frame={@frame}/>
        // This undoes the zoom, so that captions keep their size and are laid out for what's in
        // view.
        <g transform="translate({@middle.x} {@middle.y}) scale({1.0 / @zoom.scale}) translate({-@canvas.width / 2.0} {-@canvas.height / 2.0})">
          <Annotations frame={@visible}/>
        </g>
      </svg>
    </Zoomable>
    <Legend frame={@frame}/>
  </figure>
}

view Range(frame: Frame) {
  var drawn = session.outlines.current

  task tighten {
    restart on session.outlines.current

    from = copy @drawn
    if from != session.outlines.current
        and not Window.matches_media("(prefers-reduced-motion: reduce)") {
      start = await Window.next_frame()
      loop {
        left = 1.0 - (await Window.next_frame() - start) / tightening_ms
        if left <= 0.0 { break }
        @drawn = partway(from, session.outlines.current, 1.0 - left.powi(3))
      }
    }

    @drawn = session.outlines.current
  }

  <path class="pasted-outline" d={outline_path(session.pasted_outline, frame)}/>
  <path class="current-outline" d={outline_path(@drawn, frame)}/>
  if spotlight.position is some(position) and session.track[position].doubt is not none {
    <path
      class="wedge"
      d={outline_path(stretched_to(session.outlines.sound, session.points[position]), frame)}
    />
  }
  <path class="settled-outline" d={outline_path(session.outlines.settled, frame)}/>
}

view Track(frame: Frame) {
  live paths = paths_of(session.track, session.points, session.decided, frame)

  <path class="steps" d={@paths.steps}/>
  <path class="silent-steps" d={@paths.silent_steps}/>
  <path class="doubtful-steps" d={@paths.doubtful_steps}/>
  <path class="excluded-dots" d={@paths.excluded_dots}/>
  <path class="excluded-dots hollow" d={@paths.excluded_dots}/>
  <path class="dots" d={@paths.dots}/>
}

view Legend(frame: Frame) {
  <figcaption>
    if not session.is_none_inside {
      <span class="key range">"Range " <b>{area(area_of(session.outlines.settled))}</b></span>
    }
    if not session.open.is_empty() {
      <span class="key doubtful">
        "With undecided fixes " <b>{area(area_of(session.outlines.current))}</b>
      </span>
    }
    if session.tally.excluded > 0 {
      <span class="key pasted">"As pasted " <b>{area(session.pasted_area)}</b></span>
    }
    if session.tally.excluded > session.outside_count {
      <span class="key excluded">"Excluded fix"</span>
    }
    if not session.pasted_outline.all(corner => frame.canvas.shows(frame.pixel(corner))) {
      <span>"Some of what you excluded is off the map."</span>
    }
  </figcaption>
}
