// Everything about the fix in the spotlight, under the map.
import icons { Icon }
import ../formats
import ../rules/outline { area_of }
import ../rules/survey { outlines_of }
import ../session
import ../spotlight
import ../wording { finding, outside_reason }
import ./deployment { BoundButtons }
import ./spelled { SpelledRow }
import ./verdict { ReasonField, VerdictButtons }

pub view Inspector() {
  <aside class="inspector" aria-label="The chosen fix">
    if spotlight.readable_position is some(position) {
      <Details position={position}/>
    } else {
      <p class="hint">
        "Choose a fix, on the map or in a list, to look at it closely. The outline is the minimum "
        "convex polygon: a rubber band around the fixes."
      </p>
    }
  </aside>
}

// `position` is among all the readable fixes, so that she can step across a bound.
view Details(position: Int) {
  live fix = session.readable[position]
  live line = @fix.line

  <header>
    <h2>"Line {@line}"</h2>
    <span class="when">{formats.instant(@fix.time)}</span>
    <StepButton to={position - 1} aria-label="Previous fix">
      <Icon name={icons.chevron_left}/>
    </StepButton>
    <StepButton to={position + 1} aria-label="Next fix">
      <Icon name={icons.chevron_right}/>
    </StepButton>
    if spotlight.position is not none { <VerdictButtons line={@line}/> }
  </header>
  <code>
    <SpelledRow text={session.sheet.rows.first_where(row => row.line == @line)?.text else ""}/>
  </code>
  if spotlight.position is some(inside) {
    <Findings position={inside}/>
  } else if outside_reason(session.deployment.side_of(@fix.time)) is some(reason) {
    <p class="about">"{reason} It’s excluded, and isn’t checked or drawn."</p>
  }
  <BoundButtons time={@fix.time} key={@line}/>
}

view Findings(position: Int) {
  live marked = session.track[position]
  live line = @marked.fix.line
  live saving = area_saved_without(@line)

  <p class="about">
    if finding(@marked).is_empty() { "Not marked. " } else { "{finding(@marked)} " }
    if session.decided.excludes(@line) {
      "It’s left out of the outline."
    } else if @saving > 0.0 {
      "With the other fixes as they stand, excluding it takes {formats.area(@saving)} off the outline."
    } else {
      "Excluding it alone wouldn’t change the outline."
    }
  </p>
  <ReasonField line={@line} key={@line}/>
}

view StepButton(to: Int, children: view(), ...button) {
  line = session.readable.get(to)?.line

  <button class="ghost icon small" disabled={line is none} on.click={spotlight.show(line)} ...>
    children()
  </button>
}

fn area_saved_without(line: Int) -> F64 {
  var imagined = copy session.decided
  imagined.decide(line, :exclude, "")
  area_of(session.outlines.current)
    - area_of(outlines_of(session.track, session.points, imagined).current)
}
