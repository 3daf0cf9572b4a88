// The recent years, as a chart and in words.
import ../game
import ../rules/census { Census }
import ../rules/nests { Species }
import ../words

const fewest_bars = 12
const bar_spacing = 10
const chart_height = 60.0

pub view Diary() {
  live censuses = game.colony.censuses

  if @censuses.is_empty() {
    <p class="muted">
      "No birds have seen this stack yet. Shape it, and then call the first spring."
    </p>
  } else {
    <Chart censuses={@censuses}/>
    <ol class="diary">
      for census in @censuses.reversed() {
        <li><b>"Year {census.year}"</b><p>{words.describe_year(census)}</p></li>
      }
    </ol>
  }
}

view Chart(censuses: [Census]) {
  live peak = censuses.map(census => census.total(it => it.nesting())).max() else 0
  live scale = chart_height / F64(max(@peak, 1))

  <figure class="chart">
    <svg
      viewBox="0 0 {max(censuses.size, fewest_bars) * bar_spacing} {chart_height}"
      preserveAspectRatio="none"
      role="img"
      aria-label="Nesting pairs by year"
    >
      for i, census in censuses {
        for species in Species.all {
          up_to = Species.all[..Int(species) + 1].sum(it => census.of(it).nesting())
          <rect
            class="bar {species.name}"
            x={i * bar_spacing}
            y={chart_height - F64(up_to) * @scale}
            width={bar_spacing - 2}
            height={F64(census.of(species).nesting()) * @scale}
          />
        }
      }
    </svg>
    <figcaption>
      "Nesting pairs since year {censuses.first()?.year else 1}. The peak is {@peak}."
    </figcaption>
  </figure>
}
