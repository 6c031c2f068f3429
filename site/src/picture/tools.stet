// The needle, the crochet hook and the pin. Their colors are in tools.css.
import ./layout { Point, needle_y }

pub view Needle(points_right: Bool) {
  <g
    class="needle"
    transform="translate({layout.width / 2.0} {needle_y}) scale({if points_right { 1 } else { -1 }} 1)"
  >
    <linearGradient id="wood" x2="0" y2="1">
      <stop offset="0" stop-color="#c8975a"/>
      <stop offset="0.3" stop-color="#f3d6a2"/>
      <stop offset="1" stop-color="#8a5a2e"/>
    </linearGradient>
    <path fill="url(#wood)" d="M-330 -12H290Q320 -12 345 -2Q348 0 345 2Q320 12 290 12H-330Z"/>
    <rect fill="url(#wood)" x="-346" y="-19" width="22" height="38" rx="9"/>
  </g>
}

// The hook is drawn with its throat at the origin, and its handle off to the right.
const hook_tip = "M6 -4H-22Q-28 -3 -30 -1L-21 -10Q-22 -13 -28 -12Q-44 -8 -44 0Q-43 6 -30 5L6 4"
const hook_shaft = "M0 -4H70Q78 -9 92 -9H196Q206 -9 206 0T196 9H92Q78 9 70 4H0Z"

// A hook that enters from the rear has its handle behind the fabric, so that shows only as a ghost.
pub view Hook(at: Point, is_behind: Bool) {
  <g class="hook" class.behind={is_behind} style.translate="{at.x}px {at.y}px">
    <g transform="rotate(24)">
      <path class="shaft" d={hook_shaft}/>
      if not is_behind {
        <rect class="grip" x="84" y="-10" width="124" height="20" rx="10"/>
        <path class="glint" d="M96 -4H196"/>
      }
      <path class="tip" d={hook_tip}/>
    </g>
  </g>
}

pub view Pin(at: Point) {
  <g class="pin" transform="translate({at.x} {at.y}) rotate(-10)">
    <path d="M-34 0H36a9 9 0 1 1 -9 12a7 7 0 0 1 14 2q0 8 -9 8H-34"/>
    <rect x="-44" y="-4" width="14" height="30" rx="7"/>
  </g>
}
