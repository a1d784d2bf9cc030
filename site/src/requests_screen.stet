// Requests to go over an allowance. A head sees their departments', and a planner answers them all.
import calls
import widgets/toasts
import ../../src/account
import ../../src/requests { Decision, Effect, Listed }
import ./common/form_parts { Field, FormButtons, FormDialog }
import ./common/words
import ./layout { Shell }

view RequestsScreen() at "/requests" in Shell {
  live waiting = await Server.requests.waiting()
  live closed = await Server.requests.closed()
  live is_planner = await Server.account.is_planner()

  <title>"Requests"</title>
  <hgroup>
    <h1>"Requests"</h1>
    <p>"Going over an allowance takes the planner's approval, which records the draw."</p>
  </hgroup>
  if @waiting.is_empty() { <p class="empty">"Nothing is waiting for an answer."</p> }
  for request in @waiting {
    <WaitingRequest request={request} is_planner={@is_planner}/>
  }
  if not @closed.is_empty() {
    <section>
      <h2>"Recently closed"</h2>
      <ul class="list closed">
        for request in @closed { <ClosedRequest request={request}/> }
      </ul>
    </section>
  }
}

view WaitingRequest(request: Listed, is_planner: Bool) {
  live subject = "{request.supply} for {request.department}"
  live decision = calls.deciding_on(Decision { id: request.id, effect: request.effect })
  var is_declining = false

  fn approve() {
    news: Text = "Approved {request.amount} of {@subject}."
    await Server.requests.approve(@decision.seen)
    toasts.show(news, kind: :success)
  }

  <article class="card stack request">
    <hgroup>
      <h2>"{request.amount} of {@subject}"</h2>
      <p>"Asked by {request.author} on {words.short_date(request.day)}"</p>
    </hgroup>
    <blockquote>{request.reason}</blockquote>
    if request.effect is some(effect) {
      <EffectList effect={effect}/>
    } else {
      <p class="alert warning">"The store no longer has that much, so this can't be approved."</p>
    }
    <div class="row">
      if is_planner {
        <button
          class="primary"
          aria-label="Approve {@subject}"
          disabled={request.effect is none}
          on.click={await approve()}
        >
          "Approve"
        </button>
        <button aria-label="Decline {@subject}" on.click={@is_declining = true}>"Decline"</button>
      }
      if request.is_mine {
        <button
          aria-label="Withdraw {@subject}"
          on.click={await Server.requests.withdraw(request.id)}
        >
          "Withdraw"
        </button>
      }
    </div>
    if @is_declining {
      <DeclineForm request={request} on.close={@is_declining = false}/>
    }
  </article>
}

view EffectList(effect: Effect) {
  <dl class="effect">
    <div><dt>"Over the allowance by"</dt><dd>{effect.over_by.with_commas()}</dd></div>
    <div>
      <dt>"The mine's weekly allowances"</dt>
      <dd>{words.from_to(effect.allowed_now, effect.allowed_after)}</dd>
    </div>
    <div>
      <dt>"To be flown in"</dt>
      <dd class.danger={effect.to_fly_in_after > effect.to_fly_in_now}>
        {words.from_to(effect.to_fly_in_now, effect.to_fly_in_after)}
        {words.needed(effect.needed_by_after)}
      </dd>
    </div>
  </dl>
}

view DeclineForm(request: Listed, on.close) {
  <FormDialog title="Decline {request.amount} of {request.supply}?" on.close={on.close()}>
    <form on.submit={await Server.requests.decline(request.id, form)}>
      <Field label="Reply (optional)" name="reply" autofocus/>
      <FormButtons accept="Decline the request" on.cancel={on.close()}/>
    </form>
  </FormDialog>
}

view ClosedRequest(request: Listed) {
  <li>
    <div>
      <strong>"{request.amount} of {request.supply} for {request.department}"</strong>
      <small>"{request.author}, {words.short_date(request.day)}: {request.reason}"</small>
      if not request.reply.is_blank() { <small>"{request.closed_by}: {request.reply}"</small> }
    </div>
    match request.status {
      :approved => <span class="badge success">"Approved"</span>
      :declined => <span class="badge danger">"Declined"</span>
      else => <span class="badge">"Withdrawn"</span>
    }
  </li>
}
