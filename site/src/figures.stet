// How amounts and times are written, wherever they're shown.
import locale
import widgets/relative_time { RelativeTime }
import ../../share/money { currency, Commission, Money }
import ../../src/offer { Ending, Space }
import ./writing { isolated }

pub fn amount(value: Money) -> Text { "{currency} {locale.number(value, decimals: 2)}" }

pub view Amount(value: Money) {
  <span class="amount">
    <span class="currency">"{currency} "</span>{locale.number(value, decimals: 2)}
  </span>
}

pub view Sailing(at: Moment) {
  "{locale.date_time(at)} · "
  <RelativeTime at={at}/>
}

pub fn rate(commission: Commission) -> Text {
  match commission {
    :fixed(_) => "fixed"
    :percent(percent) => "{locale.number(percent)}%"
  }
}

pub fn headline(space: Space) -> Text { "{tonnes(space)} to {isolated(space.destination)}" }

pub fn tonnes(space: Space) -> Text { space.tonnes.with_noun("tonne", "tonnes") }

pub fn per_tonne(price: Money, space: Space) -> Text {
  "{amount(price.div(space.tonnes, :half_up))} a tonne"
}

pub table ending_label(ending: Ending) -> Str {
  :withdrawn => "Withdrawn"
  :taken     => "Taken"
  :sailed    => "Sailed"
}
