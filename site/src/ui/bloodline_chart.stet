// Columns for each cohort, the active cows and the next calves, divided among the bloodlines.
import ../bloodlines { Bloodline, Bloodlines }
import ../shares { Share, whole }
import ./farm
import ./parts { color_at, ranks_with_a_color }

// A thinner band has no room for its figure, and so takes the focus, which shows its tooltip.
const least_labeled_share = whole / 22

pub view BloodlineChart(found: Bloodlines, calves: Int) {
  live top = found.lines[..min(found.lines.size, ranks_with_a_color)]

  <div class="chart">
    for i, cohort in found.cohorts key cohort.last_year {
      <Column lines={@top} parts={@top.map(line => line.in_cohorts[i])}>
        "{cohort.first_year}–{(cohort.last_year % 100).zero_pad(2)}"
        <div class="tag">{cohort.cows.size.with_noun("cow", "cows")}</div>
      </Column>
    }
    if not found.cohorts.is_empty() { <div class="divider"></div> }
    <Column lines={@top} parts={@top.map(line => line.in_active_cows)}>
      <strong>"Active"</strong>
      <div class="tag">{farm.cows.size.with_noun("cow", "cows")}</div>
    </Column>
    if calves > 0 {
      <Column lines={@top} parts={@top.map(line => line.latest())}>
        <strong>"Next"</strong>
        <div class="tag">{calves.with_noun("calf", "calves")}</div>
      </Column>
    }
  </div>
  <div class="row key">
    for rank, line in @top {
      <span><Swatch rank={rank}/>{farm.distinct_name(line.head)}</span>
    }
    <span><span class="swatch others"></span>"Other lines"</span>
  </div>
}

view Column(lines: [Bloodline], parts: [Share], children: view()) {
  <figure>
    <div class="bands">
      for rank, line in lines if parts[rank] > 0 {
        percent = "{shares.figure(parts[rank], places: 1)}%"
        has_room = parts[rank] >= least_labeled_share
        label = "{farm.distinct_name(line.head)}: {percent}"
        <div
          class="band"
          role="img"
          aria-label={label}
          data-tip={label}
          tabindex={if has_room { none } else { 0 }}
          style.height="{F64(parts[rank]) / F64(whole) * 100.0}%"
          style.background-color={color_at(rank)}
        >
          if has_room { {percent} }
        </div>
      }
    </div>
    <figcaption>children()</figcaption>
  </figure>
}

pub view Swatch(rank: Size) {
  <span class="swatch" style.background-color={color_at(rank)}></span>
}
