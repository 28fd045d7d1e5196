// An agent's saved quotes, each with where it stands under today's advice.
import icons { Icon }
import extra/data_table
import widgets/relative_time { RelativeTime }
import ../../src/account
import ../../src/quotes { QuoteList, Summary }
import ./badges { LevelBadge, StatusBadge }
import ./customer_forms { NewQuoteDialog }
import ./layout { Shell }

// So that coming back to a list that hasn't changed shows it at once, where it was left.
var last_list: QuoteList? = none

// A query on the screen runs again after anyone's save, and every 2 seconds if it's slow. So only
// the stamp stays there, and the list is fetched when that shows it to be behind.
view QuotesScreen() at "/" in Shell {
  live stamp = await Server.quotes.list_stamp()
  live me = await Server.account.me()
  var list = if @last_list?.stamp == @stamp { copy @last_list } else { none }
  var is_starting = false

  <title>"My quotes"</title>
  <header>
    <hgroup>
      <h1>"My quotes"</h1><p>"Only you can see these, apart from any copy that you send."</p>
    </hgroup>
    <button class="primary" on.click={@is_starting = true}>
      <Icon name={icons.plus}/>"New quote"
    </button>
  </header>
  if @list?.question_count == 0 and @me.is_underwriter {
    <p class="alert">
      <span>
        "The form has no questions yet. "
        <a href="/form">"Set it up"</a>
        ", or load a sample there."
      </span>
    </p>
  }
  if @list?.stamp != @stamp {
    <FetchList
      on.fetch={
        @list = value
        @last_list = value
      }
    />
  }
  if @list?.quotes.size == 0 {
    <div class="empty">
      <Icon name={icons.folder_open}/>
      <h2>"No quotes yet"</h2>
      <p>
        "Start one with just a name. The advice that fits appears beside the form as you answer."
      </p>
    </div>
  } else {
    <QuoteTable summaries={@list?.quotes} question_count={@list?.question_count else 0}/>
  }
  if @is_starting { <NewQuoteDialog on.close={@is_starting = false}/> }
}

view FetchList(on.fetch: QuoteList) {
  live fetched = Server.quotes.list()

  task pass_on {
    restart on @fetched

    if @fetched is some(list) { on.fetch(list) }
  }

  if @fetched.failure is some(failure) {
    <p class="alert warning" role="alert">{failure.message}</p>
  }
}

// `summaries` is none until they've come.
view QuoteTable(summaries: List<Summary>?, question_count: Int) {
  live columns = [
    data_table.column("customer", "Customer", cell_class: "wrap", also_shows: ["address"]),
    data_table.column("status", "Referral", searchable: false),
    data_table.column("level", "Strongest advice", searchable: false),
    data_table.column("unread", "Unread", searchable: false),
    data_table.column("undecided", "Might apply", searchable: false),
    data_table.column("ask_next", "Ask next", searchable: false),
    data_table.column("answered", "Answered", cell_class: "wide-only", searchable: false),
    data_table.column("updated_at", "Worked on", searchable: false),
  ]
  live table = data_table.table(summaries, it => it.id, @columns, default_sort: "-updated_at")

  <div class="stack">
    <div class="row"><data_table.Search table={@table} label="Find a customer"/></div>
    <data_table.Table table={@table} label="My quotes">
      view cell(summary, field) {
        <QuoteCell summary={summary} field={field} question_count={question_count}/>
      }
    </data_table.Table>
    if (summaries?.size else 0) > 10 { <data_table.Footer table={@table}/> }
  </div>
}

view QuoteCell(summary: Summary, field: Str, question_count: Int) {
  match field {
    "customer" => {
      <a class="row-link" href="/quotes/{summary.id}">{summary.customer}</a>
      <small class="second-line">{summary.address}</small>
    }
    "level" => if summary.level is some(level) {
      <LevelBadge level={level}/>
    } else {
      <span class="muted">
        if summary.undecided > 0 { "None so far" } else { "None applies" }
      </span>
    }
    "unread" => <span class={if summary.unread > 0 { "badge primary" } else { "muted" }}>
      "{summary.unread}"
    </span>
    "undecided" => <span>
      "{summary.undecided}"
      if summary.undecided_level is some(level) { " " <LevelBadge level={level}/> }
    </span>
    "ask_next" => if summary.ask_next.is_empty() {
      <span class="muted">"Nothing"</span>
    } else {
      {summary.ask_next}
    }
    "answered" => "{summary.answered} of {question_count}"
    "status" => if summary.status is some(status) { <StatusBadge status={status}/> }
    else => <RelativeTime class="muted" at={summary.updated_at} is_past={true}/>
  }
}
