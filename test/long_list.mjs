#!/usr/bin/env node
// With the longest form, 300 notes and 1,000 quotes, the list of quotes, which works out the advice
// for each, is still right and still quick.
import assert from "node:assert/strict";
import { addForm, addNotes, addQuotes, ladders } from "./support/advice.mjs";
import { withOffice } from "./support/office.mjs";

await withOffice(async ({ lead }) => {
  await addForm(lead, ladders.kinds);
  await addNotes(lead, ladders.note);
  await addQuotes(lead, 1000, ladders.answers);

  const started = performance.now();
  const { quotes } = await lead.call("quotes/list");
  const elapsed = Math.round(performance.now() - started);
  console.log(`listed ${quotes.length} quotes in ${elapsed} ms`);
  assert.equal(quotes.length, 1000);
  for (const { unread, undecided, ask_next } of quotes) {
    assert.deepEqual([unread, undecided, ask_next], [5, 250, "Q6"]);
  }
  assert.ok(elapsed < 5000, "the list is too slow");
});
