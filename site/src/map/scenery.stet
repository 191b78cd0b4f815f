// The parts of the map that are only there to be looked at.
import ./chart { Chart, mouth }
import ./countryside { Feature }
import ./point { Point, path }

pub fn placement(at: Point, scale: F64 = 1.0) -> Text {
  "translate({at.coordinates()}) scale({scale.to_fixed(2)})"
}

pub view Land(chart: Chart) {
  live features = countryside.scatter(chart)

  for i, peak in countryside.peaks(chart.seed) key i {
    <g transform={placement(peak.at, scale: peak.scale)}>
      <path class="rock" d="M -66 0 L -18 -52 L -8 -44 L 6 -66 L 66 0 Z"/>
      <path class="rock-shade" d="M 6 -66 L 66 0 H 18 L 22 -22 L 8 -40 Z"/>
      <path class="snow" d="M 6 -66 L 24 -46 L 14 -49 L 8 -40 L 2 -48 L -8 -44 Z"/>
    </g>
  }
  for i, feature in @features key i { <Landmark feature={feature}/> }
}

view Landmark(feature: Feature) {
  <g transform={placement(feature.at, scale: feature.scale)}>
    match feature.kind {
      :oak => {
        <path class="trunk" d="M 0 2 V -10"/>
        <path class="oak" d="M -8 -7 a 7 7 0 0 1 -1 -13 a 9 9 0 0 1 18 0 a 7 7 0 0 1 -1 13 Z"/>
      }
      :pine => {
        <path class="trunk" d="M 0 2 V -6"/>
        <path class="pine" d="M -11 -4 L -5 -14 H -8 L 0 -31 L 8 -14 H 5 L 11 -4 Z"/>
      }
      :hill => <path class="hill" d="M -36 0 Q -14 -26 0 -24 T 36 0"/>
      :tuft => <path class="tuft" d="M -3 0 l -3 -6 M 0 0 v -8 M 3 0 l 3 -6"/>
      :sheep => {
        <path class="legs" d="M -3 0 v -4 M 3 0 v -4"/>
        <ellipse class="wool" cy="-6" rx="7" ry="4.5"/>
        <circle class="muzzle" cx="7" cy="-8" r="2.6"/>
      }
    }
  </g>
}

pub view Beach() { <path class="beach" d={path(countryside.shore())}/> }

pub view Sea() {
  live shore = path(countryside.shore())

  <path class="sea" d="{@shore} V 2000 H -640 Z"/>
  <path class="sea" transform={placement(mouth)} d="M -60 8 Q -14 -4 -11 -30 H 11 Q 14 -4 60 8 Z"/>
  <path class="surf" d={@shore} transform="translate(0 12)"/>
  for i in 0..24 {
    <g transform="translate({i * 83 - 600} {760 + i * 37 % 56})">
      <path class="wave" style.animation-delay="{-i * 700}ms" d="M 0 0 q 7 6 14 0 q 7 6 14 0"/>
    </g>
  }
  <Lighthouse/>
}

view Lighthouse() {
  <g transform={placement(mouth + Point { x: -226.0, y: 18.0 })}>
    <circle class="glow" cy="-58" r="22"/>
    <path class="wall" d="M -11 0 L -7 -50 H 7 L 11 0 Z"/>
    <path
      class="roof"
      d="M -10 -12 L -9.2 -22 H 9.2 L 10 -12 Z M -8.4 -32 L -7.6 -42 H 7.6 L 8.4 -32 Z"
    />
    <path class="lamp" d="M -5 -50 V -62 H 5 V -50 Z"/>
    <path class="roof" d="M -9 -62 L 0 -72 L 9 -62 Z M -10 -50 H 10 V -52 H -10 Z"/>
  </g>
}

pub view Houses(at: Point) {
  <g transform={placement(at + Point { y: -12.0 })}>
    <g transform="translate(0 -7)">
      <path class="wall" d="M -7 0 V -30 H 7 V 0 Z"/>
      <path class="roof slate" d="M -10 -30 L 0 -47 L 10 -30 Z"/>
      <circle class="window" cy="-22" r="2.6"/>
    </g>
    <House x={-25.0} scale={1.0}/>
    <House x={24.0} scale={0.88}/>
  </g>
}

view House(x: F64, scale: F64) {
  <g transform={placement(Point { x }, scale: scale)}>
    <path class="wall" d="M -15 0 V -17 H 15 V 0 Z"/>
    <path class="roof" d="M -19 -17 L -11 -30 H 11 L 19 -17 Z"/>
    <path class="window" d="M -10 -12 h 6 v 6 h -6 Z M 4 -12 h 6 v 6 h -6 Z"/>
  </g>
}

pub view Waterfall(at: Point) {
  <g class="waterfall" transform={placement(at)}>
    <path
      class="rock"
      d="M -44 12 L -38 -8 L -24 -15 L -10 -11 V 13 Z M 10 13 V -11 L 26 -14 L 39 -5 L 44 12 Z"
    />
    <path class="cascade" d="M -11 -11 H 11 V 13 H -11 Z"/>
    <path class="spray" d="M -6 -11 V 13 M 0 -14 V 13 M 6 -9 V 13"/>
    <path class="snow" d="M -16 17 a 6 6 0 0 1 10 -5 a 7 7 0 0 1 12 0 a 6 6 0 0 1 10 5 Z"/>
  </g>
}
