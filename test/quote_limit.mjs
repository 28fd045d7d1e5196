#!/usr/bin/env node
// An account with 10,000 quotes can't start another. It can still list them, each with its status,
// so as to delete some.
import assert from "node:assert/strict";
import { addForm, addNotes, addQuotes, ladders } from "./support/advice.mjs";
import { withOffice } from "./support/office.mjs";

await withOffice(async ({ lead, invite }) => {
  await addForm(lead, ladders.kinds);
  await addNotes(lead, ladders.note);
  const ann = await invite("Ann", "agent");
  await addQuotes(ann, 1000, ladders.answers);
  for (const { id } of (await ann.call("quotes/list")).quotes.slice(0, 100)) await lead.approve(await ann.refer(id));
  await addQuotes(ann, 9000, () => []);

  await assert.rejects(ann.call("quotes/start", { customer: { name: "One more" } }), /Delete some first/);
  const { quotes } = await ann.call("quotes/list");
  assert.equal(quotes.length, 10_000);
  assert.equal(quotes.filter(quote => quote.status === "approved").length, 100);
});
