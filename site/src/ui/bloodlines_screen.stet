// Which old bloodline is coming to dominate, if the active cows' open services and the planned and
// proposed matings all give calves.
import fields
import locale
import extra/data_table
import ../animal { Tag }
import ../bloodlines { Bloodline, Bloodlines }
import ../shares { Share }
import ./bloodline_chart { BloodlineChart, Swatch }
import ./farm
import ./parts { NeedsAnimals }

// An inactive cow has usually been sold, so her calf isn't expected.
live matings = Map.of(
  farm.cows.filter_map(cow => farm.open_services.get(cow).map(service => (cow, service.bull)))
    + farm.plan.matings.map((cow, bull) => (cow, bull))
    + farm.proposed.map((cow, bull) => (cow, bull)),
  it => it,
)

live found = Bloodlines.of(farm.herd, @matings)
live leaders = @found.leaders()

pub view BloodlinesScreen() {
  if @leaders.first() is some(leader) {
    <div class="beside">
      <section class="panel">
        <h2>{headline(leader)}</h2>
        <p class="story">{story(leader)}</p>
        <BloodlineChart found={@found} calves={@matings.size}/>
        <p class="muted">
          "The first columns are cows by year of birth. The next calves are those of your active cows that are served, and of your planned and proposed matings."
        </p>
      </section>
      <Ranking/>
    </div>
  } else {
    <NeedsAnimals>"Bloodlines will show once you have an active cow."</NeedsAnimals>
  }
}

fn percent(share: Share) -> Text { "{shares.figure(share, places: 1)}%" }

fn headline(leader: Bloodline) -> Text {
  name = farm.distinct_name(leader.head)
  level = @leaders.size
  if level > 1 {
    return "{name}'s line shares the lead with {(level - 1).with_noun("other", "others")}"
  }

  if leader.growth() > 0 {
    "{name}'s line is coming to dominate"
  } else {
    "{name}'s line is the largest old line"
  }
}

fn story(leader: Bloodline) -> Text {
  var text = "It makes up {percent(leader.in_active_cows)} of your active cows"
  if leader.in_calves is some(share) {
    text.add(", and would be {percent(share)} of the next calves")
  }

  text.add(".")
  if carriers(leader.head) is some(bulls) { text.add(" Among your bulls, it's in {bulls}.") }
  if @found.lines.max_by(line => line.growth()) is some(riser)
      and riser.growth() > max(leader.growth(), 0) {
    text.add(" {farm.distinct_name(riser.head)}'s line is growing faster.")
  }

  text
}

fn carriers(head: Str) -> Text? {
  parts = farm.bulls.map(bull => (bull, bloodlines.share_in(farm.herd, head, bull)))
  largest_first = parts.filter(((_, share)) => share > 0).sorted_by(((_, share)) => -share)
  if largest_first.is_empty() { return none }
  locale.list(largest_first.map(((bull, share)) => "{farm.distinct_name(bull)} ({percent(share)})"))
}

data LineRow { rank: Size, head: Tag, name: Text, is_founder: Bool, cows: Share, calves: Share? }

pub LineRow is fields.Fields

live columns = [
  data_table.column("name", "Line", cell_class: "wrap"),
  data_table.column("cows", "Active cows"),
  data_table.column("calves", "Next calves"),
]

live rows = List.filled_by(@found.lines.size, rank => {
  line = @found.lines[rank]
  LineRow {
    rank,
    head: line.head,
    name: farm.distinct_name(line.head),
    is_founder: farm.herd.find(line.head)?.is_founder == true,
    cows: line.in_active_cows,
    calves: line.in_calves,
  }
})

view Ranking() {
  live table = data_table.table(@rows, row => row.head, @columns, is_paged: false)

  <section class="panel">
    <h3>"Every line"</h3>
    <data_table.Table table={@table} label="Bloodlines" cards={false} style.max-height="72vh">
      view cell(row, field) {
        match field {
          "name" => {
            <Swatch rank={row.rank}/>
            <span class="line-name">{row.name}</span>
            if not row.is_founder { " " <span class="tag">"(gap)"</span> }
          }
          "cows" => "{percent(row.cows)}"
          else => if row.calves is some(share) { {percent(share)} } else { "—" }
        }
      }
    </data_table.Table>
    <p class="muted">
      "A line starts at a founder, or at a gap in the records. One that starts at a gap may really belong to another."
    </p>
  </section>
}
