// One offer, as this person sees it.
import ../../src/offer { Space }
import ./figures { Sailing }
import ./handover_card { HandoverCard }
import ./layout { Empty }
import ./opening_notice { OpeningNotice }
import ./own_bid { OwnBidCard }
import ./price_cards { CaptainCard, QuoteCard }
import ./received_bids { ReceivedBidsCard }
import ./sending { PassOnCard, SendToMoreCard, SentCard }
import ./writing { direction }
import ./your_part { YourPart }
import ./shell { Shell }
import ../../src/offers
import ../../src/bids
import ../../src/contacts
import ../../src/openings

view OfferScreen(id: Text) at "/offers/{id}" in Shell {
  live listing = await Server.offers.one(id)
  live bidding = await Server.bids.on_offer(id)
  live contacts = await Server.contacts.list()
  live opened = await Server.openings.on_offer(id)
  live bid_count = @bidding.received.size

  <Heading space={@listing.space}/>
  <OpeningNotice key={id} listing={@listing}/>
  if @listing.sent.any(sent => sent.is_paused) {
    <p class="alert warning">
      "You have a paused pass. You can send it again or take it back, below."
    </p>
  }
  match @listing.standing {
    :selling(price) => <div class="with-aside aside-first">
      <CaptainCard listing={@listing} price={price}/>
      <div class="stack">
        <ReceivedBidsCard bidding={@bidding} is_captain={true}/>
        <SentCard listing={@listing} opened={@opened} bid_count={@bid_count}/>
        <SendToMoreCard listing={@listing} contacts={@contacts} bid_count={@bid_count}/>
      </div>
    </div>
    :offered(quote) => <div class="with-aside aside-first">
      <div class="stack">
        <QuoteCard quote={quote} space={@listing.space}/>
        <OwnBidCard quote={quote} own={@bidding.own}/>
      </div>
      <div class="stack">
        <ReceivedBidsCard bidding={@bidding} is_captain={false}/>
        <PassOnCard quote={quote} contacts={@contacts} bid_count={@bid_count}/>
        <SentCard listing={@listing} opened={@opened} bid_count={@bid_count}/>
      </div>
    </div>
    :dealt(part) => {
      <YourPart part={part}/>
      <div class="pair">
        if part.bought is some(side) { <HandoverCard id={id} side={side} is_seller={false}/> }
        if part.sold is some(side) { <HandoverCard id={id} side={side} is_seller={true}/> }
      </div>
    }
    :gone(ending) => <div class="card">
      <Empty title={figures.ending_label(ending)}>
        <p>"This offer can no longer be accepted or passed on."</p>
        <a href="/">"Back to the board"</a>
      </Empty>
    </div>
  }
}

view Heading(space: Space) {
  <title>{figures.headline(space)}</title>
  <hgroup>
    <h1>{figures.headline(space)}</h1>
    <p>"Sailing time: " <Sailing at={space.sails_at}/></p>
  </hgroup>
  if not space.details.is_blank() {
    <p class="details" dir={direction(space.details)}>{space.details}</p>
  }
}
