// The board: what's on offer to this person, what they're offering, and what has lately closed.
import icons { Icon }
import text_search
import widgets/tabs
import ../../src/bids
import ../../src/listing { Listing }
import ../../src/offers
import ./layout { Empty }
import ./shell { NewCount, Shell }
import ./ticket { Ticket }

table Shelf | label: Str {
  offered   | "Offered to you"
  own       | "Your offers"
  closed    | "Closed"
}

table Order | label: Str {
  sailing   | "Sailing soonest"
  newest    | "Newest first"
  price     | "Lowest price"
}

view Board(
  edit shelf: Shelf = :offered,
  edit search: Text = "",
  edit order: Order = :sailing,
) at "/" in Shell {
  live listings = await Server.offers.board()
  live waiting = await Server.bids.waiting()
  live with_bids = Set.of(@waiting)
  live shelved = @listings.filter(listing => shelf_of(listing) == @shelf)
  live shown = in_order(@shelved.filter(listing => is_match(listing, @search)), @order)

  <title>"The board"</title>
  <header>
    <hgroup>
      <h1>"The board"</h1>
      <p>"Each offer is here once, at the best price that reaches you."</p>
    </hgroup>
    <a class="button primary" href="/post"><Icon name={icons.plus}/>"Post an offer"</a>
  </header>
  <tabs.Tabs
    id="shelves"
    aria-label="Offers"
    items={Shelf.all}
    selected={@shelf}
    on.select={(@shelf, @order) = (value, :sailing)}
  >
    view label(tab) {
      "{tab.label} ({@listings.count(listing => shelf_of(listing) == tab)})"
      <NewCount
        count={@listings.count(listing => shelf_of(listing) == tab and @with_bids.has(listing.id))}
        meaning="with bids"
      />
    }
  </tabs.Tabs>
  <tabs.Panel id="shelves" class="stack">
    if @shelved.is_empty() {
      <EmptyShelf shelf={@shelf}/>
    } else {
      <div class="row toolbar">
        <input
          type="search"
          aria-label="Search"
          placeholder="Port or contact"
          value={edit @search}
        />
        if @shelf is not :closed {
          <select aria-label="Order" value={edit @order}>
            for choice in Order.all if choice is not :newest or @shelf is :offered {
              <option value={choice.name}>{choice.label}</option>
            }
          </select>
        }
      </div>
      if @shown.is_empty() { <Empty title="Nothing matches that search"></Empty> }
      <ul class="tickets">
        for listing in @shown {
          <Ticket listing={listing} has_bids={@with_bids.has(listing.id)}/>
        }
      </ul>
    }
  </tabs.Panel>
}

view EmptyShelf(shelf: Shelf) {
  match shelf {
    :offered => <Empty title="Nothing is on offer to you">
      <p>"Offers arrive here when one of your contacts sends them."</p>
      <a href="/contacts">"Add your contacts"</a>
    </Empty>
    :own => <Empty title="You have no open offers">
      <p>"If your boat has space, post an offer and choose who hears of it."</p>
    </Empty>
    :closed => <Empty title="Nothing has closed lately">
      <p>"A closed offer stays here until a week after its boat sails."</p>
    </Empty>
  }
}

fn shelf_of(listing: Listing) -> Shelf {
  match listing.standing {
    :offered(_) => :offered
    :selling(_) => :own
    else => :closed
  }
}

fn is_match(listing: Listing, search: Str) -> Bool {
  seller = if listing.standing is :offered(quote) { Str(quote.seller.name) } else { "" }
  text_search.contains("{listing.space.destination} {seller} {listing.space.details}", search)
}

fn in_order(listings: [Listing], order: Order) -> List<Listing> {
  listings.sorted_by(listing => match (order, listing.standing) {
    (:price, :offered(quote)) => quote.price.units
    (:price, :selling(price)) => price.units
    (:newest, _) => -(listing.received_at?.ms() else 0)
    else => listing.space.sails_at.ms()
  })
}
