// Fields for measurements, which show how a reading stands as it's typed.
import ../rules/ink { Density, Ink }
import ../rules/readings { InkReading, Millimeters, Tolerances }
import ./inks { InkChip }

pub view RegisterField(tolerances: Tolerances, edit register: Millimeters?) {
  live is_out = @register is some(typed) and not tolerances.accepts_register(typed)

  <label class.out={@is_out}>
    "Register, mm out"
    <input
      required
      inputmode="decimal"
      autocomplete="off"
      aria-label="Register, mm out"
      value={edit @register}
    />
    <Gauge offset={@register.map(it => it.units)} limit={tolerances.register.units} zero_at={0}/>
    <small>
      if @is_out { "Over {tolerances.register} mm" } else { "Up to {tolerances.register} mm" }
    </small>
  </label>
}

pub view DensityField(ink: Ink, tolerances: Tolerances, edit density: Density?) {
  live reading = @density.map(typed => InkReading { ink, density: typed })
  live is_out = @reading is some(typed) and not tolerances.accepts_ink(typed)

  <label class.out={@is_out}>
    <span><InkChip ink={ink}/>" density"</span>
    <input
      required
      inputmode="decimal"
      autocomplete="off"
      aria-label="{ink.label} density"
      value={edit @density}
    />
    <Gauge
      offset={@reading.map(it => it.deviation())}
      limit={tolerances.density.units}
      zero_at={50}
    />
    <small>
      if @is_out and @reading is some(typed) {
        "Too {if typed.deviation() < 0 { "light" } else { "heavy" }} for {ink.target}"
      } else {
        "{ink.target} ±{tolerances.density}"
      }
    </small>
  </label>
}

// Half of the scale is within tolerance, and the needle stops at either end. `zero_at` is where an
// offset of zero stands, in percent of the scale.
view Gauge(offset: Int?, limit: Int, zero_at: Int) {
  <span class="gauge" aria-hidden="true">
    <span class="band" style.left="{zero_at / 2}%"></span>
    if offset is some(amount) {
      shift = if limit == 0 { amount * 100 } else { amount * (100 - zero_at) / (2 * limit) }
      <span class="needle" style.left="{(zero_at + shift).clamp(0, 100)}%"></span>
    }
  </span>
}
