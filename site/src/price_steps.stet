// An item's price on each day that's left, drawn as a staircase.
import locale
import time { Date }
import ../../share/money { Price }
import ../../share/sale_heading { SaleHeading }
import ../../share/schedule { Schedule }
import ./words

// The stairs end where the price stops falling. With `can_pick`, each later step is a button.
pub view PriceSteps(
  schedule: Schedule,
  sale: SaleHeading,
  marked: Date? = none,
  can_pick: Bool = false,
  on.pick: Price,
) {
  live last_step = max(sale.today, schedule.last_drop_day(sale.moving_day))
  live tallest = max(1, schedule.price_on(sale.today).units)

  <ol class="steps" aria-label="The price each day" tabindex="0">
    for day in sale.today.through(@last_step) key day.day_number() {
      price = schedule.price_on(day)
      amount = words.money(price, sale.currency)
      <li>
        <button
          type="button"
          class="plain"
          class.today={day == sale.today}
          aria-label="{amount} {words.on_day(day, sale.today)}"
          aria-pressed={marked == day}
          disabled={not can_pick or day == sale.today}
          on.click={on.pick(price)}
        >
          <span class="amount">{amount}</span>
          <span class="bar" style.height="{100 * price.units / @tallest}px"></span>
          <span class="day">
            if day == @last_step and sale.today < day < sale.moving_day { "From " }
            {day_label(day, sale.today)}
          </span>
        </button>
      </li>
    }
  </ol>

  // Long stairs scroll, so their end may be out of sight.
  if time.days_between(sale.today, @last_step) >= 5 {
    <p>
      "Its last drop is to {words.price_and_day(schedule.price_on(@last_step), @last_step, sale)}."
    </p>
  }
}

fn day_label(day: Date, today: Date) -> Text {
  match time.days_between(today, day) {
    0 => "Today"
    1..=6 => locale.date(day, :short_weekday)
    else => locale.date(day, :month_and_day)
  }
}
