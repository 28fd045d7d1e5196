import calls { Seen }
import tasks
import server/scenarios { TestClient }
import ./main { play }
import ./quotes
import ./support/accounts { invited, joined, signed_in }
import ./support/agents { refer, start_quote }
import ./support/underwriters { approve, customers }

with scenarios

fn refer_new(agent: TestClient, name: Str) -> Text { refer(agent, start_quote(agent, name)) }

test "waiting ones come oldest first, and decided ones latest decision first" {
  play(() => {
    (lead, ann, bo) = (signed_in("admin"), joined("ann"), joined("bo"))
    ids = [refer_new(bo, "Sam"), refer_new(ann, "Zoë Patel"), refer_new(bo, "Pat Jones")]
    expect customers(lead, false) == ["Sam", "Zoë Patel", "Pat Jones"]
    expect lead.send(Server.referrals.waiting_count()) == 3 and customers(lead, true) == []
    for at in [1, 2, 0] { approve(lead, ids[at]) }
    expect customers(lead, true) == ["Sam", "Pat Jones", "Zoë Patel"]
    expect lead.send(Server.referrals.waiting_count()) == 0 and customers(lead, false) == []
    expect customers(lead, true, search: "PAT") == ["Pat Jones", "Zoë Patel"]
    expect customers(lead, true, search: "patel zoe") == ["Zoë Patel"]
  })
}

test "no agent can list or decide referrals, and no underwriter can decide their own" {
  play(() => {
    (lead, (uma, _), ann) = (signed_in("admin"), invited("uma", :underwriter), joined("ann"))
    (anns, leads) = (refer_new(ann, "Pat"), refer_new(lead, "Sam"))
    for agent in [copy ann, joined("bo")] {
      expect customers(agent, false) fails e and e.kind is :forbidden
      expect agent.send(Server.referrals.waiting_count()) fails e and e.kind is :forbidden
      expect agent.send(Server.referrals.one(anns)) fails e and e.kind is :forbidden
      expect approve(agent, anns) fails e and e.kind is :forbidden
    }

    expect approve(lead, leads) fails e and e.message.starts_with("You sent this referral")
    approve(uma, leads)
    expect customers(lead, true) == ["Sam"]
  })
}

test "only an approval can do without a comment" {
  play(() => {
    (lead, id) = (signed_in("admin"), refer_new(joined("ann"), "Pat"))
    ruling = each(Ruling.decline, Ruling.ask_for_more)
    for blank in ["", " \n", "\u{a0}\u{200b}"] {
      expect lead.send(Server.referrals.decide(id, ruling, blank)) fails e and e.field == "comment"
    }

    lead.send(Server.referrals.decide(id, ruling, "é".repeat(2_000)))
    expect lead.send(Server.referrals.one(id)).entry.decision?.comment == "é".repeat(2_000)
  })
}

test "of two decisions and a withdrawal that are sent at once, just one takes effect" {
  play(() => {
    (lead, (uma, _), ann) = (signed_in("admin"), invited("uma", :underwriter), joined("ann"))
    quote_id = start_quote(ann, "Pat")
    id = refer(ann, quote_id)
    simulate(only: [], () => {
      worked = tasks
        .map_index(3, i => match i {
          0 => lead.post_call(Server.referrals.decide(id, :approve, ""))
          1 => uma.post_call(Server.referrals.decide(id, :decline, "No"))
          else => ann.post_call(Server.quotes.withdraw(quote_id, id))
        })
        .map(it => it.status() < 300)

      expect worked.count(it => it) == 1 and customers(lead, false) == []
      rulings = lead.send(Server.referrals.list(true, Query {})).rows.filter_map(it => it.ruling)
      expect [rulings.has(:approve), rulings.has(:decline), rulings.is_empty()] == worked
    })
  })
}

test "a decided referral outlasts its quote, which is only deleted once the agent knows of it" {
  play(() => {
    (lead, ann) = (signed_in("admin"), joined("ann"))
    quote_id = start_quote(ann, "Pat")
    id = refer(ann, quote_id, message: "Please look")
    seen = Seen.of(ann.send(Server.quotes.one(quote_id)))
    approve(lead, id)
    decided = lead.send(Server.referrals.one(id))
    expect ann.send(Server.quotes.delete(quote_id, seen)) fails e and e.code == "changed_elsewhere"

    ann.send(Server.quotes.delete(quote_id, Seen.of(ann.send(Server.quotes.one(quote_id)))))
    _ = ann.send(Server.account.rename(calls.Edit.of("ann", "Amy")))
    _ = lead.send(Server.account.rename(calls.Edit.of("Lead underwriter", "Lee")))
    expect lead.send(Server.referrals.one(id)) == decided
  })
}

test "an account with 100 waiting can't send another until one is decided or withdrawn" {
  set_time_limit(2m)
  play(() => {
    ann = joined("ann")
    quote_ids = List.filled_by(103, _ => start_quote(ann, "Pat"))
    ids = quote_ids[..100].map(it => refer(ann, it))
    expect refer(ann, quote_ids[100]) fails e and e.message.contains("up to 100 referrals waiting")
    _ = refer_new(joined("bo"), "Sam")

    approve(signed_in("admin"), ids[0])
    _ = refer(ann, quote_ids[100])
    expect refer(ann, quote_ids[101]) fails e and e.kind is :invalid
    ann.send(Server.quotes.withdraw(quote_ids[1], ids[1]))
    _ = refer(ann, quote_ids[101])
    expect refer(ann, quote_ids[102]) fails e and e.kind is :invalid
  })
}
