// The frame around the screens that need an account.
import avatar { Avatar }
import icons { Icon }
import router
import ../../src/account
import ../../src/bids
import ./layout { Layout }
import ./writing { isolated }
import ../../src/handovers
import ../../src/contacts

pub view Shell(children: view()) in Layout {
  live name = await Server.account.my_name()
  live news_count = await Server.handovers.news_count()
  live with_bids = await Server.bids.waiting()
  live requests = await Server.contacts.requests()

  // Prices move and offers go while a screen is open.
  task live { await Server.follow_changes() }

  <div class="shell">
    <header>
      <a class="brand" href="/"><Icon name={icons.sailboat}/>"Quayside"</a>
      <nav>
        <a href="/" aria-current={if_current(["", "post", "offers"])}>
          <Icon name={icons.layout_grid}/>
          "Board"
          <NewCount count={@with_bids.size} meaning="with bids"/>
        </a>
        <a href="/deals" aria-current={if_current(["deals"])}>
          <Icon name={icons.handshake}/>
          "Deals"
          <NewCount count={@news_count}/>
        </a>
        <a href="/contacts" aria-current={if_current(["contacts"])}>
          <Icon name={icons.book_user}/>
          "Contacts"
          <NewCount count={@requests.received.size}/>
        </a>
      </nav>
      <div class="row">
        <a class="me" href="/account" aria-label="Your account">
          <Avatar name={@name}/>
          <span class="wide-only">{isolated(@name)}</span>
        </a>
        <button class="ghost small" on.click={Server.sign_out("/")}>"Sign out"</button>
      </div>
    </header>
    <main class="flow">children()</main>
  </div>
}

// `meaning` is read out after the number.
pub view NewCount(count: Int, meaning: Str = "new") {
  if count > 0 {
    <span class="new-count">" {count}"<span class="sr-only">" {meaning}"</span></span>
  }
}

fn if_current(sections: [Str]) -> Literal? {
  if sections.has(router.segments().first() else "") { "page" } else { none }
}
