#!/usr/bin/env node
// An agent with 10,000 quotes, against 300 notes that name many states each, opens My quotes in
// Chromium. They find a quote, delete it and start another.
import assert from "node:assert/strict";
import { addForm, addNotes, addQuotes, statesAndAges } from "./support/advice.mjs";
import { withChromium } from "./support/chromium.mjs";
import { waitUntil, withOffice } from "./support/office.mjs";

const levelLabels = { decline: "Decline", refer: "Refer", act: "Action needed", inform: "Good to know" };

// The quote's own screen works out its advice in the browser.
async function checkAgainstItsScreen(tab, row) {
  await tab.visit(`/quotes/${row.id}`);
  await waitUntil("the quote is open", async () => (await tab.texts("h1"))[0] === row.customer);
  const levels = await tab.texts(".standing > .note > header .level");
  assert.deepEqual([levels[0], levels.length], [levelLabels[row.level], row.unread]);
  assert.equal((await tab.texts(".undecided h3")).length, row.undecided);
  assert.deepEqual(await tab.texts(".quote-status"), [row.status === "not_referred" ? "Not referred" : ""]);
}

await withOffice(async ({ lead, invite }) => {
  await addForm(lead, statesAndAges.kinds);
  await addNotes(lead, statesAndAges.note);
  const ann = await invite("Ann", "agent");
  await addQuotes(ann, 10_000, statesAndAges.answers);

  await withChromium(async openTab => {
    const tab = await openTab(ann);
    const started = performance.now();
    await tab.visit("/");
    await waitUntil("the list is open", async () => (await tab.texts("tbody a")).length > 0, 5);
    const elapsed = Math.round(performance.now() - started);
    console.log(`opened a list of 10,000 in ${elapsed} ms`);
    assert.ok(elapsed < 5000, "the list is too slow");

    await tab.type("input[type=search]", "Customer 7342");
    await waitUntil("it's found", async () => `${await tab.texts("tbody a")}` === "Customer 7342");
    await tab.click("tbody a");
    await tab.click("[aria-label='More for this quote']");
    await tab.click("[role=menuitem]", "Delete quote");
    await tab.click("dialog button", "Delete");
    await tab.click("header button", "New quote");
    await tab.type("dialog input", "Pat");
    await tab.click("dialog button", "Start");
    await waitUntil("the new quote is open", async () => (await tab.texts("h1"))[0] === "Pat");

    const { quotes } = await ann.call("quotes/list");
    assert.equal(quotes.length, 10_000);
    assert.ok(!quotes.some(row => row.customer === "Customer 7342"));
    for (const row of quotes.filter((_, n) => n % 1000 === 0)) await checkAgainstItsScreen(tab, row);
  });
});
