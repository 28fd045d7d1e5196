#!/usr/bin/env node
// An account sends as many of the longest referrals as can wait, and a colleague approves them.
import assert from "node:assert/strict";
import { addForm, addNotes, addQuotes, ladders } from "./support/advice.mjs";
import { withOffice } from "./support/office.mjs";

const maxWaiting = 100;
const longestRemark = "é".repeat(2000);

await withOffice(async ({ lead, invite }) => {
  await addForm(lead, ladders.kinds);
  await addNotes(lead, ladders.note);
  await addQuotes(lead, maxWaiting + 1, ladders.answers);
  const [oneMore, ...quotes] = (await lead.call("quotes/list")).quotes;

  const sent = [];
  for (const { id } of quotes) sent.push(await lead.refer(id, longestRemark));
  await assert.rejects(lead.refer(oneMore.id, longestRemark), /up to 100 referrals waiting/);

  const uma = await invite("Uma", "underwriter");
  assert.equal(await uma.call("referrals/waiting_count"), maxWaiting);
  assert.equal((await uma.call("referrals/one", { id: sent[0] })).sent.undecided.length, 250);
  for (const id of sent) await uma.approve(id, longestRemark);
  const found = await uma.call("referrals/list", { is_decided: true, query: { search: "customer" } });
  assert.equal(found.total, maxWaiting);
});
