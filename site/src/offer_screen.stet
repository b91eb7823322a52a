// One offer, as this person sees it.
import icons { Icon }
import locale
import widgets/relative_time { RelativeTime }
import ../../src/offer { Space }
import ./figures { Amount }
import ./shell { Shell }
import ../../src/offers

view OfferScreen(id: Text) at "/offers/{id}" in Shell {
  live listing = await Server.offers.one(id)

  <Heading space={@listing.space}/>
  match @listing.standing {
    :selling(price) => <Amount value={price}/>
    :offered(quote) => <Amount value={quote.price}/>
    :gone(ending) => <p>{figures.ending_label(ending)}</p>
  }
}

view Heading(space: Space) {
  <title>{figures.headline(space)}</title>
  <hgroup>
    <h1>{figures.headline(space)}</h1>
    <p>
      <Icon name={icons.sailboat}/>
      " {locale.date_time(space.sails_at, date_style: :full)} · "
      <RelativeTime at={space.sails_at}/>
    </p>
  </hgroup>
  if not space.details.is_blank() {
    <p class="details">{space.details}</p>
  }
}
