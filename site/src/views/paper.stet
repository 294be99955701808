// The scale, the binding and the pages allowed, and what each scale costs.
import ../desk
import ../land/paper_costs { pages_needed }
import ../rules/layout { max_allowance }
import ../rules/spread { Binding, Format, closest_scale, widest_scale }

pub view PaperSettings() {
  <section>
    <div class="heading">
      <h2>"Scale {desk.format.ratio()}"</h2>
      <p class="muted">"1 cm is {desk.format.scale * 10} m"</p>
    </div>
    <div>
      <CostChart/>
      <input
        type="range"
        aria-label="Scale"
        aria-valuetext={desk.format.ratio()}
        min={closest_scale}
        max={widest_scale}
        value={desk.format.scale}
        on.input={desk.set_scale(value)}
      />
      <p class="heading muted"><span>"More generous"</span><span>"Less paper"</span></p>
    </div>
    <p class="cost">
      if desk.layout.has_pins() { "Laid out afresh without pins" } else { "Laid out afresh" }
      ", the trail takes " <strong>"{pages_needed(desk.format)} pages"</strong> "."
    </p>
    <div class="choices">
      <label>
        "Binding"
        <select value={desk.format.binding} on.change={desk.set_binding(value)}>
          for binding in Binding.all {
            <option value={binding.name}>"{binding.label}, {2 * binding.lost_mm} mm"</option>
          }
        </select>
      </label>
      <label>
        "Pages allowed"
        <select value={desk.layout.allowance} on.change={desk.set_allowance(value)}>
          for pages in 2..=max_allowance by 2 { <option value={pages}>{pages}</option> }
        </select>
      </label>
    </div>
  </section>
}

const bar_spacing = 10
const height_of_a_page = 1.1

// There's a bar above each of the slider's stops. They stand on y = 0.
view CostChart() {
  live allowance = desk.layout.allowance
  width = (widest_scale - closest_scale + 1) * bar_spacing
  limit_y = -F64(@allowance) * height_of_a_page

  <svg viewBox="0 -56 {width} 56" role="img" aria-label="The pages needed at each scale">
    for scale in closest_scale..=widest_scale {
      pages = pages_needed(Format { ..desk.format, scale })
      (x, height) = ((scale - closest_scale) * bar_spacing, F64(pages) * height_of_a_page)
      <rect
        class="bar"
        role="presentation"
        class.too-many={pages > @allowance}
        class.current={scale == desk.format.scale}
        x={x + 1}
        y={-height}
        width={bar_spacing - 2}
        height={height}
        on.click={desk.set_scale(scale)}
      >
        <title>"{pages} pages"</title>
      </rect>
    }
    <line x2={width} y1={limit_y} y2={limit_y}/>
    <text x={width} y={limit_y - 3.0}>"{@allowance} pages allowed"</text>
  </svg>
}
