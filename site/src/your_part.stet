// A drawing of one person's place in a deal. Money goes from right to left, toward the boat.
import avatar { Avatar }
import icons { Icon }
import locale
import ../../share/money { Price }
import ../../src/listing { Neighbor, Part }
import ./figures { Amount }
import ./writing { isolated }

pub view YourPart(part: Part) {
  <section class="card stack notable">
    <hgroup>
      <h2>"Your part of the deal"</h2>
      <p>"Accepted {locale.date_time(part.made_at)}"</p>
    </hgroup>
    <ol class="chain">
      if part.bought is some(side) {
        <Person neighbor={side.neighbor}/>
        <Payment label="You pay" price={side.price}/>
      }
      <You part={part}/>
      if part.sold is some(side) {
        <Payment label="You collect" price={side.price}/>
        <Person neighbor={side.neighbor}/>
      }
    </ol>
    <small class="muted">"Everyone in a deal sees only the people next to them."</small>
  </section>
}

view Person(neighbor: Neighbor) {
  <li class="person"><Avatar name={neighbor.name}/><strong>{isolated(neighbor.name)}</strong></li>
}

view Payment(label: Str, price: Price) {
  <li class="payment"><span class="muted">"{label} "</span><Amount value={price}/></li>
}

view You(part: Part) {
  <li class="person you">
    match (part.bought, part.sold) {
      (none, _) => {
        <span class="emblem"><Icon name={icons.sailboat}/></span>
        <strong>"You, the captain"</strong>
      }
      (_, none) => {
        <span class="emblem"><Icon name={icons.package}/></span>
        <strong>"You, the trader"</strong>
      }
      else => {
        <span class="emblem"><Icon name={icons.handshake}/></span>
        <strong>"You keep " <Amount value={part.commission}/></strong>
      }
    }
  </li>
}
