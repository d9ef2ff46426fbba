import ../paint/patterns { look_of }
import ../rules/colors { Color }

// A square of a color with its pattern. It's always beside the color's name, or in a labeled
// control.
pub view Swatch(color: Color) {
  look = look_of(color)

  <svg class="swatch" viewBox="0 0 100 100" aria-hidden="true">
    <rect width="100" height="100" fill={look.ground}/>
    <path
      d={look.pattern.path}
      fill="none"
      stroke={look.ink}
      stroke-width={look.pattern.line_width * 1.3}
      stroke-linecap="round"
    />
  </svg>
}
