// The square and what stands on it, seen from above.
import ../rules/square { Landmark, Square }
import ./drawing

pub view Paving(square: Square) {
  live outline = drawing.outline(square)

  <defs>
    <pattern id="flagstones" width="200" height="200" patternUnits="userSpaceOnUse">
      <path class="joint" d="M 0 0 H 200 M 0 100 H 200 M 0 0 V 200 M 100 0 V 200"/>
    </pattern>
  </defs>
  <path class="paving" d={@outline}/>
  <path fill="url(#flagstones)" d={@outline}/>
}

pub view Compass() {
  <p class="compass"><b>"↑ North"</b>" Each flagstone is 1 m"</p>
}

// Each kind is drawn in a circle of radius 100, and then scaled to its size.
pub view LandmarkPicture(landmark: Landmark) {
  <g
    class="landmark"
    transform="{drawing.placed(landmark.at.spot())} scale({F64(landmark.radius) / 100.0})"
  >
    match landmark.kind {
      :memorial => <Memorial/>
      :dais => {
        <rect class="dais" x="-80" y="-60" width="160" height="120" rx="8"/>
        <rect class="dais-edge" x="-66" y="-46" width="132" height="92" rx="4"/>
        <path
          class="brass"
          d="M 0 -28 L 8 -9 L 28 -9 L 12 4 L 18 24 L 0 12 L -18 24 L -12 4 L -28 -9 L -8 -9 Z"
        />
      }
      :fountain => {
        <circle class="stone" r="100"/>
        <circle class="water" r="84"/>
        <circle class="ripple" r="60"/>
        <circle class="ripple" r="38"/>
        <circle class="stone" r="16"/>
      }
      :tree => {
        <circle class="shadow" cx="14" cy="16" r="96"/>
        for turn in 0..7 {
          <circle class="leaves" cy="-56" r="44" transform="rotate({turn * 51})"/>
        }
        <circle class="leaves lit" cx="-8" cy="-10" r="56"/>
      }
      :flagpole => {
        <circle class="stone" r="100"/>
        <path class="banner" d="M 0 0 C 70 -90 150 -20 250 -110 V 10 C 150 100 70 30 0 60 Z"/>
        <circle class="brass" r="42"/>
      }
    }
  </g>
}

view Memorial() {
  <circle class="stone" r="100"/>
  <circle class="stone" r="80"/>
  <path class="shadow" d="M -30 30 L 30 -30 L 74 34 L 34 74 Z"/>
  <rect class="stone" x="-32" y="-32" width="64" height="64"/>
  <path class="stone shaded" d="M -22 22 L 0 0 L 22 -22 V 22 Z"/>
  <path class="stone" d="M -22 22 V -22 H 22 Z"/>
  for turn in [150, 180, 210] {
    <circle class="wreath" cy="-62" r="10" transform="rotate({turn})"/>
  }
}
