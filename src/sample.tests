import server/scenarios
import ./main { play }
import ./support/accounts { joined }
import ./support/agents { titles }
import ./support/homeowners { headlines, id_of, with_sample }

test "an underwriter can load the sample, but not over a form" with scenarios {
  play(() => {
    ann = joined("ann")
    expect ann.send(Server.sample.load()) fails e and e.kind is :forbidden
    expect with_sample().send(Server.sample.load()) fails e and e.message.contains("no questions")
    book = ann.send(Server.notes.guidebook())
    expect book.form.size == 9 and book.notes.size == 13
  })
}

test "the other tests know the sample's notes by the right ids" with scenarios {
  play(() => {
    posted = with_sample().send(Server.notes.guidebook()).notes
    expect titles(posted) == headlines and posted.all(it => it.id == id_of(it.advice.title))
  })
}
