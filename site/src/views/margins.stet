// The survey sheet's title, scale bar, compass rose and border.
import ../rules/ground { sheet }

pub view Margins() {
  <g class="margins" aria-hidden="true">
    <rect class="border" width={sheet.width()} height={sheet.height()}/>
    <rect
      class="border-bars"
      x="50"
      y="50"
      width={sheet.width() - 100}
      height={sheet.height() - 100}
    />
    <Title/>
    <CompassRose/>
  </g>
}

view Title() {
  <g transform="translate(22400 16500)">
    <rect class="plate" x="-3600" y="-1600" width="7200" height="3200"/>
    <rect class="plate" x="-3510" y="-1510" width="7020" height="3020"/>
    <text class="title" y="-520">"THE MARRAM WAY"</text>
    <text class="subtitle" y="80">"from Port Ansel to Farthing Quay"</text>
    for km in 0..5 {
      <rect
        class="plate"
        class.solid={km % 2 == 0}
        x={km * 1000 - 2500}
        y="520"
        width="1000"
        height="100"
      />
    }
    for km in 0..=5 {
      <text x={km * 1000 - 2500} y="1020">
        if km == 5 { "5 km" } else { "{km}" }
      </text>
    }
  </g>
}

view CompassRose() {
  <g transform="translate(5600 16900)">
    <circle class="plate" r="760"/>
    <circle class="plate" r="680"/>
    for point in [1, 3, 5, 7, 0, 2, 4, 6] {
      reach = if point % 2 == 0 { 1200 } else { 680 }
      <g transform="rotate({point * 45})">
        <path class="plate" d="M0 0L-140 -140L0 -{reach}Z"/>
        <path class="plate solid" d="M0 0L140 -140L0 -{reach}Z"/>
      </g>
    }
    <text class="subtitle" y="-1330">"N"</text>
  </g>
}
