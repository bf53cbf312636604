// Asking for a copy, and answering those who have asked.
import calls
import ../../src/copies { Request, Stage }

// On an item's own screen, for someone who doesn't keep it.
pub view AskForCopy(number: Int) {
  live requests = Server.copies.mine()

  earlier = (@requests else return).made.first_where(request => request.item == number)

  if earlier is some(request) { <RequestMade request={request}/> }
  if earlier?.stage != :waiting {
    <form
      on.submit={
        await Server.copies.ask(number, form)
        form.reset()
      }
    >
      <div>
        <label>
          "What sort of copy, and where to send it"
          <textarea name="note" rows="3" required></textarea>
        </label>
      </div>
      <small class="muted">"Only whoever keeps the item reads this."</small>
      <div><button class="primary">"Ask for a copy"</button></div>
    </form>
  }
}

pub view CopyRequests() {
  live loaded = Server.copies.mine()

  requests = @loaded else return

  if not requests.received.is_empty() {
    <section class="reading">
      <h2>"Copies asked of you"</h2>
      for request in requests.received.sorted_by(it => it.stage != :waiting)
          key (request.item, request.asker) {
        <RequestReceived request={request}/>
      }
    </section>
  }
  if not requests.made.is_empty() {
    <section class="reading">
      <h2>"Copies you've asked for"</h2>
      for request in requests.made key request.item {
        <article class="card stack">
          <h3><a href="/items/{request.item}">{request.title}</a></h3>
          <RequestMade request={request}/>
        </article>
      }
    </section>
  }
}

view RequestMade(request: Request) {
  <blockquote class="prose">{request.note}</blockquote>
  <div class="row">
    <Answer request={request}/>
    if request.stage is :waiting {
      <button class="ghost small" on.click={await Server.copies.withdraw(request.item)}>
        "Withdraw the request"
      </button>
    }
  </div>
  if request.is_original_away {
    <small class="muted">"Whoever keeps it doesn't have the original yet."</small>
  }
}

view RequestReceived(request: Request) {
  live decision = calls.deciding_on(request)

  <article class="card stack">
    <h3>"{request.asker_name} asks for a copy of {request.title}"</h3>
    <blockquote class="prose">{request.note}</blockquote>
    if request.stage is :waiting {
      <form on.submit={await Server.copies.answer(@decision.seen, form)}>
        <textarea
          name="reply"
          rows="1"
          aria-label="Reply to {request.asker_name}"
          placeholder="A reply, if you like"
        ></textarea>
        <div class="row">
          <button name="is_sent" value="true">"I've sent a copy"</button>
          <button name="is_sent" value="false" class="ghost">"I can't make one"</button>
        </div>
      </form>
    } else {
      <div class="row"><Answer request={request}/></div>
    }
  </article>
}

view Answer(request: Request) {
  <span class="badge" class.success={request.stage is :sent}>{label(request.stage)}</span>
  if not request.reply.is_blank() { <q>{request.reply}</q> }
}

table label(stage: Stage) -> Str {
  :waiting => "Waiting for an answer"
  :sent    => "Copy sent"
  :refused => "No copy can be made"
}
