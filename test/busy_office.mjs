#!/usr/bin/env node
// Fills the built server with the longest form, 300 notes and 1,000 quotes for one agent, and checks
// that the list of quotes, which works out the advice for each, is still right and still quick.
// Then it sends as many of the longest referrals as can wait, has a colleague approve them, and
// fills the account, which can still list its quotes, so as to delete some. Last, it goes back to
// the approved answers with the longest list of changes that there can be.
import assert from "node:assert/strict";
import { withOffice } from "./support/office.mjs";

const [questionCount, subjectCount, notesPerSubject, quoteCount] = [40, 30, 10, 1000];
const maxQuotes = 10_000;
const maxWaiting = 100;
const longestRemark = "é".repeat(2000);
let lead, uma;
const call = (name, args) => lead.call(name, args);

// Subject n has a ladder of notes on question n, each narrower than the one before.
async function addAdvice() {
  const kind = { number: { unit: "years", least: 0, most: 100 } };
  for (let n = 1; n <= questionCount; n++) {
    await call("questionnaire/add", { fields: { label: `Q${n}`, prompt: `Question ${n}?`, kind } });
  }
  for (let question = 1; question <= subjectCount; question++) {
    for (let low = 1; low <= notesPerSubject; low++) {
      const conditions = [{ question, test: { range: { low } } }];
      const advice = { subject: `S${question}`, title: `From ${low}`, body: "x".repeat(2000), conditions };
      await call("notes/post", { advice });
    }
  }
}

// Each answer makes a whole ladder apply, so that nine of its ten notes are overridden.
async function addQuote(n) {
  const id = await call("quotes/start", { customer: { name: `Customer ${n}` } });
  for (let question = 1; question <= 5; question++) {
    await lead.answer(id, question, { number: 50 });
  }
}

async function refer(id) {
  const copy = await call("quotes/copy_to_send", { id });
  const revisions = notes => notes.map(note => [note.id, note.revision]);
  const rest = { ...copy, standing: [], undecided: [] };
  const seen = { rest, standing: revisions(copy.standing), undecided: revisions(copy.undecided) };
  return call("quotes/refer", { id, seen, message: longestRemark });
}

async function referAndApprove(quotes) {
  const sent = [];
  for (const { id } of quotes.slice(0, maxWaiting)) sent.push(await refer(id));
  await assert.rejects(refer(quotes[maxWaiting].id), /up to 100 referrals waiting/);

  assert.equal(await uma.call("referrals/waiting_count"), maxWaiting);
  assert.equal((await uma.call("referrals/one", { id: sent[0] })).sent.undecided.length, 250);
  for (const id of sent) await uma.call("referrals/decide", { id, ruling: "approve", comment: longestRemark });
  const found = await uma.call("referrals/list", { is_decided: true, query: { search: "customer" } });
  assert.equal(found.total, maxWaiting);
}

// The list holds each question whole, and has to fit in a request.
async function goBackOnLargestForm(id) {
  const longest = (size, n) => `${n}${"𠮷".repeat(size - `${n}`.length)}`;
  const book = await call("notes/guidebook");
  for (const note of book.notes) {
    await call("notes/set_withdrawn", { id: note.id, revision: note.revision, is_withdrawn: true });
    await call("notes/delete", { id: note.id, revision: note.revision + 1 });
  }
  for (const seen of book.form) await call("questionnaire/remove", { seen });

  const choice = Array.from({ length: 60 }, (_, n) => ({ id: n + 1, label: longest(40, n) }));
  for (let n = 0; n < questionCount; n++) {
    const fields = { label: longest(40, n), prompt: longest(200, n), hint: longest(300, n), kind: { choice } };
    await call("questionnaire/add", { fields });
  }

  const { form } = await call("notes/guidebook");
  const answerAll = async (answer, shown) => {
    for (const question of form) await lead.answer(id, question.id, answer, shown);
  };
  await answerAll({ choice: 1 });
  const sent = await refer(id);
  await uma.call("referrals/decide", { id: sent, ruling: "approve", comment: "" });
  await answerAll({ choice: 60 }, { choice: 1 });

  const started = performance.now();
  const seen = (await call("quotes/history", { id })).way_back;
  await call("quotes/go_back", { id, seen });
  const kilobytes = Math.round(Buffer.byteLength(JSON.stringify(seen)) / 1000);
  console.log(`went back by a list of ${kilobytes} KB in ${Math.round(performance.now() - started)} ms`);
  assert.equal(seen.answers.length, questionCount);
  assert.equal((await call("quotes/history", { id })).status, "approved");
}

await withOffice(async office => {
  [lead, uma] = [office.lead, await office.invite("Uma", "underwriter")];
  await addAdvice();
  for (let n = 0; n < quoteCount; n += 20) {
    await Promise.all(Array.from({ length: 20 }, (_, i) => addQuote(n + i)));
  }

  const started = performance.now();
  const { quotes } = await call("quotes/list");
  const elapsed = Math.round(performance.now() - started);
  console.log(`listed ${quotes.length} quotes in ${elapsed} ms`);
  assert.equal(quotes.length, quoteCount);
  for (const { unread, undecided, ask_next } of quotes) {
    assert.deepEqual([unread, undecided, ask_next], [5, 250, "Q6"]);
  }
  assert.ok(elapsed < 5000, "the list is too slow");
  await referAndApprove(quotes);

  const start = () => call("quotes/start", { customer: { name: "One more" } });
  for (let n = quoteCount; n < maxQuotes; n += 50) await Promise.all(Array.from({ length: 50 }, start));
  await assert.rejects(start, /Delete some first/);
  const full = (await call("quotes/list")).quotes;
  assert.equal(full.length, maxQuotes);
  assert.equal(full.filter(quote => quote.status === "approved").length, maxWaiting);
  await goBackOnLargestForm(full[0].id);
});
