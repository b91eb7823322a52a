// The payment and the messages between this person and one neighbor in a deal.
import widgets/relative_time { RelativeTime }
import ../../src/handovers { Line }
import ../../src/listing { Side }
import ./figures
import ./writing { direction, isolated }

pub view HandoverCard(id: Text, side: Side, is_seller: Bool) {
  live name = side.neighbor.name
  live thread = Server.handovers.thread(id, side.neighbor.id)

  task mark_seen {
    run while @thread?.has_news == true
    restart on @thread

    await Server.handovers.mark_seen(id, side.neighbor.id, @thread?.lines.size else 0)
  }

  <section class="card stack handover">
    <h2>"With {isolated(@name)}"</h2>
    if @thread is some(thread) {
      <Payment id={id} side={side} is_seller={is_seller} is_paid={thread.is_paid}/>
      <Messages name={@name} lines={thread.lines}/>
    }
    <form
      class="row"
      on.submit={
        await Server.handovers.write(id, side.neighbor.id, form)
        form.reset()
      }
    >
      <div>
        <input
          name="text"
          dir="auto"
          aria-label="Message to {@name}"
          placeholder="Write a message"
          autocomplete="off"
          required
        />
      </div>
      <button aria-label="Send to {@name}">"Send"</button>
    </form>
  </section>
}

view Payment(id: Text, side: Side, is_seller: Bool, is_paid: Bool) {
  live name = isolated(side.neighbor.name)
  live amount = figures.amount(side.price)

  <div class="row settlement">
    <span class="status" class.success={is_paid} class.warning={not is_paid}>
      match (is_seller, is_paid) {
        (true, false) => "{@name} owes you {@amount}"
        (true, true) => "You've received {@amount}"
        (false, false) => "You owe {@name} {@amount}"
        (false, true) => "{@name} has received {@amount}"
      }
    </span>
    if is_seller {
      <button
        class="small end"
        class.ghost={is_paid}
        on.click={await Server.handovers.set_paid(id, side.neighbor.id, not is_paid)}
      >
        if is_paid { "Mark as unpaid" } else { "Mark as received" }
      </button>
    }
  </div>
}

view Messages(name: Str, lines: [Line]) {
  <div
    class="messages"
    role="log"
    aria-label="Messages with {name}"
    follow={lines.count(it => it.is_mine)}
  >
    if lines.is_empty() {
      <p class="muted">
        "Arrange the loading and the payment here. Only you and {isolated(name)} can read it."
      </p>
    }
    for i, line in lines key i {
      <div class="message" class.mine={line.is_mine}>
        <p dir={direction(line.text)}>{line.text}</p>
        <small>
          if line.is_mine { "You · " } else { "{isolated(name)} · " }
          <RelativeTime at={line.sent_at} is_past={true}/>
        </small>
      </div>
    }
  </div>
}
