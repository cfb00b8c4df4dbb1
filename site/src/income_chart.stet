// Twelve months of income as bars, oldest first, with a bracket under each period's months.
import locale
import ../../share/money { Usd }
import ../../share/month { Month }
import ../../share/periods { Period, Standing }
import ./words { dollars, income_text, month_name, standing_class, standing_label }

const legend: List<Standing> = [:accepted(0), :waiting(0), :returned(0), :blank]

pub view IncomeChart(months: List<Month>, best: Period?) {
  live highest: Usd = months.filter_map(month => month.amount()).max() else 0

  <figure role="img" aria-label="A chart of the months that are listed below">
    <div class="bars" class.flat={@highest == 0}>
      for month in months.reversed() { <Column month={month} highest={@highest}/> }
    </div>
    <div class="brackets">
      for period in Period.all {
        <div class="bracket {period.name}" class.chosen={best == period}>
          <span>{period.title}</span>
        </div>
      }
    </div>
    <figcaption>
      for i, standing in legend key i {
        <span class={standing_class(standing)}>
          <i class="swatch"></i>{standing_label(standing)}
        </span>
      }
    </figcaption>
  </figure>
}

// A blank month is a box with a question mark, so that it can't be taken for one with no income.
view Column(month: Month, highest: Usd) {
  <div
    class="column {standing_class(month.standing)}"
    title="{month_name(month.date)}: {income_text(month)}"
  >
    <div class="plot">
      if month.amount() is some(amount) {
        <span class="value">{dollars(amount)}</span>
        <div class="bar" style.height="{100 * amount.units / max(highest.units, 1)}%"></div>
      } else {
        <div class="gap">"?"</div>
      }
    </div>
    <span class="label">{locale.month_name(month.date.month, short: true)}</span>
  </div>
}
