// What the server saves. Rows are held in memory, and each change is synced to a log on disk before
// the reply is sent. rules.stet has what every change has to follow, and access.stet says who may
// see and do what.
part access
part rules
part saving
part severing
part state_specs

import calls { Seen }
import system
import server/backend { Staff, User }
import server/members
import server/private_rows { Private }
import server/saved_state { Tx }
import server/store
import ./address
import ./bid { Bid }
import ./bidding { Bidding }
import ./deal { Deal, Link }
import ./handover { Handover }
import ./listing { Listing, Opening, Part, Position, Quote, Sent }
import ./offer { Offer, Space }
import ./pass_order
import ./paths { Pass }
import ./roles { Role }
import ./spellings
import ./tally { Tally }

// A form shows the message that follows each `where`.
pub type UserName = Text
  where not it.is_blank() and it.char_count() <= 100, "Enter a name of up to 100 characters."

pub data Profile { name: UserName, email: Text }

pub fn Profile.new(name: UserName, email: Str) -> Profile {
  Profile { name, email: address.tidied(email) }
}

// What a request to this person is saved under.
pub fn Profile.address_key(self) -> Text { address.key(@email) }

pub data ProfileIndexes { address: store.Index<Text> }

pub ProfileIndexes is store.Indexes<Text, Profile> {
  fn add_keys(edit self, _id: Text, profile: Profile) { @address.add(profile.address_key()) }
}

pub type Profiles = store.Table<Text, Profile, store.InMemory, ProfileIndexes>

pub data RequestIndexes { asked: store.Index<Text> }

pub RequestIndexes is store.Indexes<(Text, Text), Moment> {
  fn add_keys(edit self, key: (Text, Text), _at: Moment) { @asked.add(key.1) }
}

// Finds the offers that someone has posted or been sent, or that have bids waiting for them, by
// their id and the sailing time, and those whose deal they're in.
pub data OfferIndexes {
  audience: store.Index<(Text, Moment)>,
  receivers: store.Index<(Text, Moment)>,
  dealers: store.Index<Text>,
}

pub OfferIndexes is store.Indexes<Text, Private<Offer>> {
  fn add_keys(edit self, _id: Text, stored: Private<Offer>) {
    saved = stored.read_for_index(@audience)
    for person_id in saved.audience { @audience.add((person_id, saved.space.sails_at)) }
    for _, bid in saved.bids.by_bidder {
      if saved.stage is :open and bid.status is :waiting {
        @receivers.add((bid.receiver_id, saved.space.sails_at))
      }
    }

    if saved.stage is :sold(deal) {
      @dealers.add(saved.captain_id)
      for link in deal.links { @dealers.add(link.buyer_id) }
    }
  }
}

// The offer's id, the seller's and the buyer's.
pub type HandoverKey = (Text, Text, Text)

pub data HandoverIndexes { news_for: store.Index<Text> }

pub HandoverIndexes is store.Indexes<HandoverKey, Private<Handover>> {
  fn add_keys(edit self, _key: HandoverKey, stored: Private<Handover>) {
    for person_id in stored.read_for_index(@news_for).news_for { @news_for.add(person_id) }
  }
}

// The offer's id, the sender's and that of the contact who opened it.
pub type OpeningKey = (Text, Text, Text)

// Here even a row's key can be a secret, so only this module's parts can reach most of the tables.
pub type State {
  pub profiles: Profiles = store.Table(),  // by user id

  // When two people became contacts. Each pair is saved both ways round.
  contacts: store.Table<(Text, Text), Moment> = store.Table(),

  // When someone asked to become a contact, by their id and the key of the address that they
  // asked. It makes no difference here whether that address has an account, so the asker can't
  // tell.
  requests: store.Table<(Text, Text), Moment, store.InMemory, RequestIndexes> = store.Table(),

  // Several people share each of these rows, so its owner is the offer's id.
  offers: store.Table<Text, Private<Offer>, store.InMemory, OfferIndexes> = store.Table(),
  handovers: store.Table<HandoverKey, Private<Handover>, store.InMemory, HandoverIndexes> =
    store.Table(),

  tallies: store.Table<Text, Tally> = store.Table(),  // by user id

  // When a contact first opened an offer. It's kept apart from the pass, which it outlasts.
  openings: store.Table<OpeningKey, Moment> = store.Table(),
}

pub State is store.Tables

pub fn State.profile(self, id: Str) -> Profile { profile_in(@profiles, id) }

fn profile_in(profiles: Profiles, id: Str) -> Profile {
  profiles.get(id) else panic("joining saves a profile")
}

pub const database = saved_state.Database<State>.new()

// Users sign in with an email address that they've shown is theirs. Their session is in a cookie.
pub const store_options: saved_state.Options = saved_state.Options {
  members: members.Options {
    token_transport: :cookie,
    names: :confirmed_emails,
    top_role: Role.admin.rank(),  // so that an admin who leaves can be removed by another
  },

  // Removing a contact or disabling an account takes back thousands of offers in one change.
  max_change_bytes: system.no_limit,
}
