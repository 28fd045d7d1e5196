#!/usr/bin/env node
// Stet's page asks for a query every 2 seconds, for good, once that has taken over 250 ms. So this
// leaves open a list that takes longer, and checks that it's only worked out again when it changes.
import assert from "node:assert/strict";
import { setTimeout as sleep } from "node:timers/promises";
import { addForm, addNotes, addQuotes, times, years } from "./support/advice.mjs";
import { withChromium } from "./support/chromium.mjs";
import { waitUntil, withOffice } from "./support/office.mjs";

await withOffice(async ({ lead, invite, coresUsed }) => {
  await addForm(lead, times(40, () => years));
  const conditions = times(40, n => ({ question: n + 1, test: { range: { low: 1 } } }));
  await addNotes(lead, n => ({ subject: `Subject ${n}`, level: "inform", conditions }));
  const [ann, bo] = [await invite("Ann", "agent"), await invite("Bo", "agent")];
  await addQuotes(ann, 4000, () => []);

  await withChromium(async openTab => {
    const tab = await openTab(ann);
    const newest = async () => (await tab.texts("tbody a"))[0];
    await tab.visit("/");
    await waitUntil("the list is open", newest);
    await ann.call("quotes/start", { customer: { name: "Pat" } });
    await waitUntil("the list has followed", async () => (await newest()) === "Pat");
    await sleep(4000);

    // None of these changes anything in Ann's list.
    const fetches = () => tab.requests.filter(url => url.includes("/quotes/list?")).length;
    const before = fetches();
    async function work() {
      const id = await bo.call("quotes/start", { customer: { name: "Lee" } });
      await bo.answer(id, 1, { number: 5 });
      await bo.call("quotes/set_read", { id, note_id: 1, revision: 1, is_read: false });
      await sleep(2000);
      await bo.call("quotes/delete", { id, seen: await bo.call("quotes/one", { id }) });
      await sleep(2000);
      await invite("Cy", "agent");
    }

    const [busy] = await Promise.all([coresUsed(6), work()]);
    assert.equal(fetches() - before, 0, "the list was fetched again, though it hadn't changed");
    assert.ok(busy < 0.2, `while a colleague works, the server uses ${busy} cores`);

    const idle = await coresUsed(5);
    console.log(`the server used ${busy} cores while a colleague worked, and ${idle} afterward`);
    assert.ok(idle < 0.1, `with nobody working, the server uses ${idle} cores`);
  });
});
