#!/usr/bin/env node
// Twenty agents with 1,000 quotes each leave My quotes showing in Chromium. The server has to go
// idle, stay quick while someone works, and bring a new note to every list.
import assert from "node:assert/strict";
import { setTimeout as sleep } from "node:timers/promises";
import { addForm, addNotes, addQuotes, statesAndAges } from "../test/support/advice.mjs";
import { withChromium } from "../test/support/chromium.mjs";
import { waitUntil, withOffice } from "../test/support/office.mjs";

const levelsIn = tab => tab.texts("tbody tr > :nth-child(3)");

await withOffice(async ({ lead, invite, coresUsed }) => {
  await addForm(lead, statesAndAges.kinds);
  await addNotes(lead, statesAndAges.note);
  const agents = [];
  for (let n = 0; n < 20; n++) {
    agents.push(await invite(`Agent${n}`, "agent"));
    await addQuotes(agents[n], 1000, statesAndAges.answers);
  }

  await withChromium(async openTab => {
    const tabs = [];
    async function openList(agent, seconds) {
      const tab = await openTab(agent);
      const started = performance.now();
      await tab.visit("/");
      await waitUntil("the list is open", async () => (await tab.texts("tbody a")).length > 0, seconds);
      tabs.push(tab);
      return Math.round(performance.now() - started);
    }

    for (const agent of agents) await openList(agent, 60);
    const id = await agents[0].call("quotes/start", { customer: { name: "Pat" } });
    await agents[0].answer(id, 2, { number: 0 });
    await sleep(30_000);
    const cores = await coresUsed(10);
    console.log(`with nobody working, the server used ${cores} cores`);
    assert.ok(cores < 0.5, "the server is busy");

    for (let age = 1; age <= 6; age++) {
      await agents[0].answer(id, 2, { number: age }, { number: age - 1 });
      const [elapsed, busy] = await Promise.all([openList(agents[age - 1], 5), coresUsed(5)]);
      console.log(`after a save, a list opened in ${elapsed} ms, and the server used ${busy} cores`);
      assert.ok(elapsed < 5000, "the list is too slow");
      for (const tab of tabs) assert.doesNotMatch(`${await tab.texts("body")}`, /brought up to date/);
    }

    const isAllDecline = async tab => (await levelsIn(tab)).filter(it => it === "Decline").length === 25;
    const count = async () => (await Promise.all(tabs.map(isAllDecline))).filter(it => it).length;
    assert.equal(await count(), 0);
    await lead.call("notes/post", { advice: { subject: "Moratorium", level: "decline", title: "Stop" } });
    const elapsed = await waitUntil("every list shows Decline", async () => (await count()) === tabs.length, 30);
    console.log(`a new note reached every list in ${elapsed} ms`);
  });
});
