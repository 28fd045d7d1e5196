#!/usr/bin/env node
// An agent goes back to the approved answers with the longest list of changes that there can be. The
// list holds each question whole, and has to fit in a request.
import assert from "node:assert/strict";
import { times } from "./support/advice.mjs";
import { withOffice } from "./support/office.mjs";

const longest = (size, n) => `${n}${"𠮷".repeat(size - `${n}`.length)}`;

await withOffice(async ({ lead, invite }) => {
  const choice = times(60, n => ({ id: n + 1, label: longest(40, n) }));
  for (let n = 0; n < 40; n++) {
    const fields = { label: longest(40, n), prompt: longest(200, n), hint: longest(300, n), kind: { choice } };
    await lead.call("questionnaire/add", { fields });
  }

  const ann = await invite("Ann", "agent");
  const id = await ann.call("quotes/start", { customer: { name: "Pat" } });
  const { form } = await ann.call("notes/guidebook");
  const answerAll = async (answer, shown) => {
    for (const question of form) await ann.answer(id, question.id, answer, shown);
  };
  await answerAll({ choice: 1 });
  await lead.approve(await ann.refer(id, "é".repeat(2000)));
  await answerAll({ choice: 60 }, { choice: 1 });

  const started = performance.now();
  const seen = (await ann.call("quotes/history", { id })).way_back;
  await ann.call("quotes/go_back", { id, seen });
  const kilobytes = Math.round(Buffer.byteLength(JSON.stringify(seen)) / 1000);
  console.log(`went back by a list of ${kilobytes} KB in ${Math.round(performance.now() - started)} ms`);
  assert.equal(seen.answers.length, 40);
  assert.equal((await ann.call("quotes/history", { id })).status, "approved");
});
