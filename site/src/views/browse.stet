// The whole catalog, with the reason why each laptop does or doesn't fit.
import fields
import extra/data_table
import ../rules/builds { tailor }
import ../rules/catalog { catalog }
import ../rules/concessions { Concession, shortfalls }
import ../rules/features { Feature, Needs }
import ../rules/laptops { Laptop, Specs }
import ../state
import ../wording { dollars, listed, measure }
import ./heading { Heading }

pub data Row { position: Int, name: Text, base: Specs, fits: Bool, verdict: Text }
pub Row is fields.Fields

fn row_for(position: Int, needs: Needs) -> Row {
  laptop = catalog[position]
  build = tailor(laptop, needs)
  missed = shortfalls(build, needs).map((feature, given) => describe_miss(laptop, feature, given))
  fits = missed.is_empty()
  verdict = if fits { "Fits at {dollars(build.price())}" } else { "Misses on {listed(missed)}" }
  Row { position, name: laptop.name, base: laptop.base, fits, verdict }
}

// The table shows a laptop as it comes, so a miss that's only due to its upgrades gives the figure.
fn describe_miss(laptop: Laptop, feature: Feature, given: Concession) -> Text {
  word = feature.label.lower_ascii()
  if not feature.is_met(laptop.base.amount(feature), given.wished) { return word }
  "{word} ({measure(feature, given.accepted)} with upgrades)"
}

const measured: List<Feature> = [
  :processor, :graphics, :memory, :storage, :battery, :screen, :weight, :price,
]

fn field_for(feature: Feature) -> Text { "base.{feature.name}" }

fn columns() -> List<data_table.Column> {
  [
    data_table.column("name", "Laptop"),
    data_table.column("verdict", "For you", sortable: false, cell_class: "wrap"),
  ]
    + measured.map(
      it => data_table.column(field_for(it), if it == :price { "From" } else { it.label })
    )
}

pub view Browse() {
  <Heading
    title="All {catalog.size} laptops"
    detail="Here's each one as it comes, how far it can be upgraded, and how it suits you."
  />
  <div class="panel"><LaptopTable/></div>
}

view LaptopTable() {
  live rows = List.filled_by(catalog.size, position => row_for(position, state.needs))
  live table = data_table.table(@rows.sorted_by(it => not it.fits), row => row.name, columns())

  <data_table.Table table={@table} label="Laptops" class="laptops">
    view cell(row, field) {
      if Feature.all.first_where(it => field_for(it) == field) is some(feature) {
        <Range laptop={catalog[row.position]} feature={feature}/>
      } else if field == "verdict" {
        <span class="verdict" class.fits={row.fits}>{row.verdict}</span>
      } else {
        <strong>{row.name}</strong>
      }
    }
  </data_table.Table>
}

view Range(laptop: Laptop, feature: Feature) {
  upgrades = laptop.upgrades.filter(it => it.feature == feature)

  <span>
    {measure(feature, laptop.base.amount(feature))}
    if upgrades.map(it => it.amount).max() is some(most) {
      <small>" to {measure(feature, most)}"</small>
    }
    if feature == :screen {
      if laptop.base.has_true_color { <small class="extra">" true color"</small> }
      if laptop.upgrades.any(it => it.feature == :color) {
        <small class="extra">" optional true color"</small>
      }
      if laptop.base.has_pen { <small class="extra">" with a pen"</small> }
    }
  </span>
}
