// The empty seabed, with its grid.
import ./grid
import ./point { named_margin, step_length }

pub view Sand(size: Int) {
  width = point.picture_width(size)

  <g aria-hidden="true" style.--picture-width="{width}px">
    <radialGradient id="sunlight" cx="45%" cy="40%" r="80%">
      <stop offset="0" stop-color="#f8edcf"/>
      <stop offset="0.55" stop-color="#e6e0bb"/>
      <stop offset="1" stop-color="#8cc4b6"/>
    </radialGradient>
    <rect x={-named_margin} y={-named_margin} width={width} height={width} fill="url(#sunlight)"/>
    for row in 0..2 * size + 4 {
      <path
        class="ripple"
        d="M{-200 + row * 37 % 90} {row * 38 - 60}q45-16 90-8{" t90-8".repeat(11)}"
      />
    }
    for i in 0..size {
      along = F64(i) * step_length
      end = F64(size - 1) * step_length
      <path class="rule" d="M{along} 0V{end}M0 {along}H{end}"/>
      <text class="name" x={along} y="-68">{grid.column_label(i)}</text>
      <text class="name" x="-74" y={along} dy="0.33em">"{i + 1}"</text>
    }
    for spot in grid.all_spots(size) key spot {
      <circle cx={point.of(spot).x} cy={point.of(spot).y} r="2.5"/>
    }
  </g>
}
