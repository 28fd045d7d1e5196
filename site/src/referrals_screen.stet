// Where underwriters find referrals, and decide them.
import router
import extra/data_table
import extra/data_table { Query }
import widgets/relative_time { RelativeTime }
import widgets/tabs
import widgets/toasts
import ../../src/referrals { Row }
import ./badges { RulingBadge }
import ./copy_card { CopyCard }
import ./layout { UnderwriterShell }
import ./referral_panel { Outcome }

view ReferralsScreen(
  edit decided: Bool = false,
  edit search: Text = "",
  edit page: Int = 1,
  edit page_size: Int = 25,
) at "/referrals" in UnderwriterShell {
  live found = await Server.referrals.list(@decided, Query {
    search: @search,
    page: @page,
    page_size: @page_size,
  })

  live query = Query { search: @search, page: @page, page_size: @page_size }
  live table = data_table.table(
    @found.rows,
    it => it.id,
    columns(@decided),
    @query,
    server_total: @found.total,
    is_loading: @found.query != @query,
    on.query: (@search, @page, @page_size) = (value.search, value.page, value.page_size),
  )

  <title>"Referrals"</title>
  <hgroup>
    <h1>"Referrals"</h1>
    <p>
      if @decided { "The latest decision comes first." } else { "The oldest comes first." }
    </p>
  </hgroup>
  <div class="row">
    <tabs.Tabs
      id="referrals"
      aria-label="Referrals"
      items={[false, true]}
      selected={@decided}
      on.select={(@decided, @page) = (value, 1)}
    >
      view label(is_decided) {
        if is_decided { "Decided" } else { "Waiting" }
      }
    </tabs.Tabs>
    <div><data_table.Search table={@table} label="Find a customer"/></div>
  </div>
  <tabs.Panel id="referrals" class="stack">
    <data_table.Table
      table={@table}
      label="Referrals"
      empty={if @decided { "None has been decided yet." } else { "Nothing is waiting." }}
    >
      view cell(row, field) { <ReferralCell row={row} field={field}/> }
    </data_table.Table>
    if @found.total > 10 { <data_table.Footer table={@table}/> }
  </tabs.Panel>
}

fn columns(is_decided: Bool) -> List<data_table.Column> {
  var shown: List<data_table.Column> = [
    data_table.column("customer", "Customer", sortable: false, cell_class: "wrap"),
    data_table.column("sender", "From", sortable: false, cell_class: "wrap"),
    data_table.column("sent_at", "Sent", sortable: false),
  ]

  if is_decided {
    shown.extend([
      data_table.column("ruling", "Decision", sortable: false),
      data_table.column("decider", "By", sortable: false, cell_class: "wrap"),
      data_table.column("decided_at", "When", sortable: false),
    ])
  }

  shown
}

view ReferralCell(row: Row, field: Str) {
  match field {
    "customer" => {
      <a class="row-link" href="/referrals/{row.id}">{row.customer}</a>
      <small class="second-line">{row.address}</small>
    }
    "sender" => "{row.sender}"
    "ruling" => <RulingBadge ruling={row.ruling}/>
    "decider" => "{row.decider else ""}"
    "decided_at" => if row.decided_at is some(at) {
      <RelativeTime class="muted" at={at} is_past={true}/>
    }
    else => <RelativeTime class="muted" at={row.sent_at} is_past={true}/>
  }
}

view ReferralScreen(id: Text) at "/referrals/{id}" in UnderwriterShell {
  live referral = await Server.referrals.one(id)

  <title>"Referral for {@referral.sent.customer_name}"</title>
  <hgroup>
    <h1>"Referral for {@referral.sent.customer_name}"</h1>
    <p>"This is the copy as it was sent, with the advice of that day."</p>
  </hgroup>
  <Outcome entry={@referral.entry}/>
  <CopyCard
    sent={@referral.sent}
    message={@referral.entry.message}
    has_form={@referral.entry.decision is none}
  >
    if @referral.is_own {
      <p class="alert">"You sent this referral, so another underwriter has to decide it."</p>
    } else {
      <DecisionForm id={id}/>
    }
  </CopyCard>
}

view DecisionForm(id: Text) {
  <form
    on.submit={
      await Server.referrals.decide(id, form)
      toasts.show("Your decision has been saved.", kind: :success)
      router.push("/referrals")
    }
  >
    <div>
      <label>
        "Comment"
        <textarea name="comment"></textarea>
        <small>"Only Approve can do without one. A decision is final."</small>
      </label>
    </div>
    <footer>
      <button name="ruling" value="ask_for_more">"Ask for more"</button>
      <button name="ruling" value="decline" class="danger">"Decline"</button>
      <button name="ruling" value="approve" class="primary">"Approve"</button>
    </footer>
  </form>
}
