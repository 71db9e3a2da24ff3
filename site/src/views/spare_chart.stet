// The spare sheets after each entry, which shows where a job's margin went.
import ../pressroom
import ../record { Line }
import ../rules/journal { Journal }

data Point { spare: Int, pass_begun: Size? }

pub view SpareChart(lines: List<Line>) {
  live points = points_since_first_pass(pressroom.journal, lines)
  live spares = @points.map(point => point.spare)

  if @spares.size >= 2 {
    // The scale always takes in zero, and is never empty.
    high = max(1, @spares.max() else 0)
    low = min(0, @spares.min() else 0)
    <figure class="spare-chart">
      <figcaption>
        "Spare sheets, entry by entry: from {@spares[0].with_commas()} to {@spares[@spares.size - 1].with_commas()}"
      </figcaption>
      <svg
        viewBox="0 {-high} {@spares.size} {high - low}"
        preserveAspectRatio="none"
        aria-hidden="true"
      >
        for x, spare in @spares key x {
          <rect class.short={spare < 0} x={x} y={min(-spare, 0)} width="0.8" height={spare.abs()}/>
        }
        <line x2={@spares.size}/>
      </svg>
      <div class="starts" aria-hidden="true">
        for x, point in @points key x {
          pass = point.pass_begun else continue
          <small style.left="{100.0 * F64(x) / F64(@points.size)}%">"Pass {pass + 1}"</small>
        }
      </div>
    </figure>
  }
}

// Before the first pass, the paper may be only partly issued, which would dwarf the rest.
fn points_since_first_pass(journal: Journal, lines: [Line]) -> List<Point> {
  var points = List<Point>()
  for line in lines {
    spare = line.spare else continue
    if journal.entries[line.entry].standing() is some(:begin(pass)) {
      points.push(Point { spare, pass_begun: pass })
    } else if not points.is_empty() {
      points.push(Point { spare, pass_begun: none })
    }
  }

  points
}
