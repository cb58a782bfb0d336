// A plan of the street at night, with a candidate's lanterns on its columns.
import ../drawing/plan { Area, Frame, band_levels, band_paths, drawn_across, half_width, houses }
import ../drawing/spacing { nudges }
import ../rules/candidate { Candidate }
import ../rules/light { Lighting, Night }
import ../rules/street { Column, Layout, Side, Street }
import ../rules/survey { Lux, Survey }

// A house front that gets this much light is drawn at its brightest.
const brightest_front_lux = 6.0

// The ground is an SVG that stretches to fit. What mustn't stretch is laid over it, including a
// `marker` for each column. `survey` has to be of this street, candidate and night. It's passed in
// because it's slow to make, and most callers have one already.
pub view Strip(
  street: Street,
  candidate: Candidate,
  night: Night,
  survey: Survey,
  minimum: Lux,
  orientation: plan.Orientation,
  marker: view(Column),
) {
  live frame = Frame { layout: street.layout, orientation }
  live lighting = Lighting(street, candidate, night)

  <div class="strip unlit {orientation.name}" role="group" aria-label="Plan with {candidate.name}">
    <Ground lighting={@lighting} frame={@frame}/>
    <Distances frame={@frame}/>
    for side in Side.all {
      <Patches survey={survey} side={side} minimum={minimum} frame={@frame}/>
    }
    for i, column in street.columns key i {
      across = column.side.sign * street.layout.to_kerb()
      <Placed
        class="spot kerb-{column.side.name}"
        class.other-lantern={not candidate.has_main_on(column)}
        area={@frame.spot(F64(column.position), across)}
      >
        marker(column)
      </Placed>
    }
  </div>
}

const unmoved = Area { left: 0.0, top: 0.0, width: 0.0, height: 0.0 }

view Placed(area: Area, pixels: Area = unmoved, children: view(), ...div) {
  <div
    style.left="calc({area.left.round_to(2)}% + {pixels.left}px)"
    style.top="calc({area.top.round_to(2)}% + {pixels.top}px)"
    style.width="calc({area.width.round_to(2)}% + {pixels.width}px)"
    style.height="calc({area.height.round_to(2)}% + {pixels.height}px)"
    ...
  >
    children()
  </div>
}

view Ground(lighting: Lighting, frame: Frame) {
  live bands = band_paths(lighting, frame.layout)

  (layout, half) = (frame.layout, half_width(frame.layout))
  is_upright = frame.orientation is :upright

  <svg
    viewBox={
      if is_upright {
        "{-half} {-layout.length} {2.0 * half} {layout.length}"
      } else {
        "0 {-half} {layout.length} {2.0 * half}"
      }
    }
    preserveAspectRatio="none"
    aria-hidden="true"
  >
    <g transform="rotate({if is_upright { -90 } else { 0 }})">
      for band, outline in @bands key band { <path class="band band-{band}" d={outline}/> }
      <path class="centre-line" d="M0,0 H{layout.length}"/>
      for side in Side.all {
        <Roadside lighting={lighting} layout={layout} side={side}/>
      }
    </g>
  </svg>
}

view Roadside(lighting: Lighting, layout: Layout, side: Side) {
  live row = houses(lighting, layout, side)

  kerb = drawn_across(layout.to_kerb(), layout)
  back = drawn_across(layout.to_gardens(), layout)
  front = drawn_across(layout.to_houses(), layout)
  depth = half_width(layout) - front

  <g class="roadside-{side.name}" transform="scale(1 {side.sign})">
    <path class="edge" d="M0,{kerb} H{layout.length} M0,{back} H{layout.length}"/>
    <rect class="band unlit" y={front} width={layout.length} height={depth}/>
    for i, house in @row key i {
      (x, width) = (house.from + 0.6, house.to - house.from - 1.2)
      glow = min(house.lux / brightest_front_lux, 1.0).round_to(2)
      <rect class="house" x={x} y={front} width={width} height={depth}/>
      <rect class="front" x={x} y={front} width={width} height="0.35" opacity={glow}/>
    }
  </g>
}

view Patches(survey: Survey, side: Side, minimum: Lux, frame: Frame) {
  pavement = (side.sign * frame.layout.to_kerb(), side.sign * frame.layout.to_gardens())
  patches = survey.patches(side, minimum)
  moves = nudges(patches, frame.layout.length)

  for i, patch in patches {
    extent = "{side.label} pavement dark from {patch.from} to {patch.to} m"
    <Placed
      class="patch side-{side.name}"
      area={frame.area((F64(patch.from), F64(patch.to)), pavement)}
      pixels={frame.nudged(moves[i])}
      role="img"
      tabindex="0"
      aria-label={extent}
      data-tip={extent}
    >
      // A short patch would be hidden by its own label.
      if patch.length() * 16 >= frame.layout.length { <span>"{patch.length()} m"</span> }
    </Placed>
  }
}

view Distances(frame: Frame) {
  step = if frame.layout.length > 100 { 50 } else { 10 }
  across = -half_width(frame.layout)

  for count in 1..=(frame.layout.length - step / 4) / step {
    <Placed class="spot distance" area={frame.spot(F64(count * step), across)} aria-hidden="true">
      <span>"{count * step} m"</span>
    </Placed>
  }
}

pub view Key(minimum: Lux, has_mixture: Bool) {
  <div class="key hint">
    <div class="bands" role="img" aria-label="Paler ground is brighter">
      for band, level in band_levels key band { <span class="band-{band}">"{level}"</span> }
      <span>"lux"</span>
    </div>
    <span><i class="patch unlit"></i>"Pavement below {minimum} lux"</span>
    <span><i class="lit-front"></i>"Spill on a house front"</span>
    if has_mixture {
      <span>
        <i class="square-marker"></i>"A square marker is a column without its scheme's main lantern"
      </span>
    }
    <span>
      "The pavements are between the thin lines. Widths and short patches are not to scale."
    </span>
  </div>
}
