// The frame around the screens that need an account.
import avatar { Avatar }
import icons { Icon }
import router
import ../../src/account
import ./layout { Layout }
import ../../src/handovers
import ../../src/contacts

pub view Shell(children: view()) in Layout {
  live name = await Server.account.my_name()
  live news_count = await Server.handovers.news_count()
  live requests = await Server.contacts.requests()

  // Prices move and offers go while a screen is open.
  task live { await Server.follow_changes() }

  <div class="shell">
    <header>
      <a class="brand" href="/"><Icon name={icons.sailboat}/>"Quayside"</a>
      <nav>
        <a href="/" aria-current={if_current(["", "post", "offers"])}>
          <Icon name={icons.layout_grid}/>"Board"
        </a>
        <a href="/deals" aria-current={if_current(["deals"])}>
          <Icon name={icons.handshake}/>
          "Deals"
          <NewCount count={@news_count}/>
        </a>
        <a href="/contacts" aria-current={if_current(["contacts"])}>
          <Icon name={icons.book_user}/>
          "Contacts"
          <NewCount count={@requests.received.size}/>
        </a>
      </nav>
      <div class="row">
        <a class="me" href="/account" aria-label="Your account">
          <Avatar name={@name}/>
          <span class="wide-only">{@name}</span>
        </a>
        <button class="ghost small" on.click={Server.sign_out("/")}>"Sign out"</button>
      </div>
    </header>
    <main class="flow">children()</main>
  </div>
}

view NewCount(count: Int) {
  if count > 0 {
    <span class="new-count">" {count}"<span class="sr-only">" new"</span></span>
  }
}

fn if_current(sections: [Str]) -> Literal? {
  if sections.has(router.segments().first() else "") { "page" } else { none }
}
