// An agent's list of quotes, and the stamp by which an open page follows it.
part of quotes

// `level` is that of the most serious note that stands, and `undecided_level` of the most serious
// that still might.
pub data Summary {
  key id: Text,
  customer: Text,
  address: Text,
  answered: Int,
  status: Status?,
  level: Level?,
  unread: Int,
  undecided: Int,
  undecided_level: Level?,
  ask_next: Text,
  updated_at: Moment,
}

pub Summary is fields.Fields

// `stamp` is what `list_stamp` gave as the list was made.
pub data QuoteList { stamp: Int, question_count: Int, quotes: List<Summary> }

export query list(user: User, db: State) -> QuoteList {
  claim succeeds and result.question_count == db.form.size

  // Each of the user's quotes has one row, and the claims on `summarize` say what's in it.
  spec own = access.quotes(db, user)
  spec todays = Adviser(db.form, notes.in_force(db))
  claim succeeds and result.quotes.size == own.size and every at, (id, quote) in own {
    result.quotes[at] == summarize(todays, id, quote, latest_referral(db, user, quote))
  }

  in_force = notes.in_force(db)
  adviser = Adviser(db.form, in_force)
  QuoteList {
    stamp: stamp_of(db, user),
    question_count: db.form.size,
    quotes: access.quotes(db, user)
      .map(((id, quote)) => summarize(adviser, id, quote, latest_referral(db, user, quote))),
  }
}

// This changes whenever the user's list does, and costs far less. So an open page follows this.
export query list_stamp(user: User, db: State) -> Int { stamp_of(db, user) }

// A hash of all that the list depends on. A note's revision stands for its advice, and a referral's
// id for its copy, since State.rules lets neither change by itself.
fn stamp_of(db: State, user: User) -> Int {
  revisions = notes.in_force(db).map(note => (note.id, note.revision))
  hashes = access.quotes(db, user)
    .map(((id, quote)) => hash_of(id, quote, latest_referral(db, user, quote)))
  hash("{json.encode(db.form)}{json.encode((revisions, hashes))}")
}

fn hash_of(id: Text, quote: Quote, latest: Referral?) -> Int {
  // A new field won't compile until it's listed here.
  Quote { customer_name, address, answers, meanings, read_revisions, updated_at, referral_ids } =
    quote

  // Answer isn't Json, so this keeps just its number. That loses nothing, since a question only
  // ever takes one kind of answer.
  given = answers.map((asked, answer) => match answer {
    :choice(it) | :number(it) => (asked, it)
  })

  ruling = latest?.decision?.ruling.name
  var text = json.encode((id, customer_name, address, updated_at, given, ruling))
  text += "{json.encode(meanings)}{json.encode(read_revisions)}{json.encode(referral_ids)}"
  hash(text)
}

// It has 53 bits, which is all that a JavaScript number holds.
fn hash(text: Str) -> Int { Int(xxh.xxh64(text) >> 11) }

fn summarize(adviser: Adviser, id: Str, quote: Quote, latest: Referral?) -> Summary {
  spec form = adviser.form
  spec in_force = adviser.notes
  spec advice = guidance.advise(form, in_force, quote.saved_answers())
  claim result.id == id
    and result.customer == quote.customer_name
    and result.address == quote.address
  claim result.answered == advice.answers.size and result.undecided == advice.undecided.size
  claim is_right_status(result.status, form, in_force, quote, latest)
  claim result.level == strongest(advice.standing)
  claim result.undecided_level == strongest(advice.undecided)
  claim result.unread == advice.standing.count(note => not is_read(quote, note))
  claim if advice.next is some(next) {
    result.ask_next == next.label
  } else {
    result.ask_next == ""
  }

  // The list never says that there's nothing to ask while a note is undecided.
  claim if every note in in_force { conditions.fit(form, note.advice.conditions) } {
    (result.ask_next == "") == (result.undecided == 0)
  } by {
    guidance.never_stops_asking_early(form, in_force, quote.saved_answers())
  }

  outlook = adviser.outlook(quote.saved_answers())
  now = as_it_is_now(quote, adviser.form, outlook.answers)
  Summary {
    id,
    customer: quote.customer_name,
    address: quote.address,
    answered: outlook.answers.size,
    status: status_of(now, outlook.standing, latest).0,
    level: most_serious(outlook.standing.map(note => note.advice.level)),
    unread: outlook.standing.count(note => quote.read_revisions.get(note.id) != note.revision),
    undecided: outlook.undecided_levels.size,
    undecided_level: most_serious(outlook.undecided_levels),
    ask_next: outlook.next?.label else "",
    updated_at: quote.updated_at,
  }
}

fn most_serious(among: [Level]) -> Level? { among.max_by(level => level.seriousness()) }

// The order is spelled out, so that rearranging Level can't hide a Decline.
spec fn strongest(among: [Note]) -> Level? {
  if among.any(note => note.advice.level is :decline) { return :decline }
  if among.any(note => note.advice.level is :refer) { return :refer }
  if among.any(note => note.advice.level is :act) { return :act }
  if among.is_empty() { none } else { :inform }
}

// Having read an earlier revision doesn't count.
spec fn is_read(quote: Quote, note: Note) -> Bool {
  quote.read_revisions.get(note.id) is some(revision) and revision == note.revision
}
