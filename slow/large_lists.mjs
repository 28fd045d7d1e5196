#!/usr/bin/env node
// A full account's list has to come within 5 seconds, however the 300 notes are arranged. This tries
// few and many subjects, few and many conditions, and quotes with few answers and with all 40.
import assert from "node:assert/strict";
import { addForm, addNotes, addQuotes, between, choices, levels, someOf, times, years } from "../test/support/advice.mjs";
import { withOffice } from "../test/support/office.mjs";

const kinds = times(40, n => (n % 2 === 0 ? choices(60) : years));
const answerTo = question => (question % 2 === 1 ? { choice: between(1, 60) } : { number: between(0, 150) });

// Most answers meet these, so that many notes apply and have to be weighed against each other.
const conditionOn = question => ({
  question,
  test: question % 2 === 1 ? { one_of: someOf(between(50, 59), 60) } : { range: { low: between(1, 15), high: between(135, 150) } },
});

await withOffice(async ({ lead, invite }) => {
  await addForm(lead, kinds);
  const agents = [];

  // One caller may only save 100,000 times a day, so the second list is shorter, and gets less time.
  for (const [answered, count] of [[2, 10_000], [40, 2000]]) {
    const agent = await invite(`Agent${answered}`, "agent");
    await addQuotes(agent, count, () => times(answered, n => [n + 1, answerTo(n + 1)]));
    agents.push([answered, count, agent]);
  }

  for (const subjects of [30, 3, 1]) {
    for (const [conditions, among] of [[2, 2], [2, 40], [10, 40], [40, 40]]) {
      await addNotes(lead, n => ({
        subject: `Subject ${n % subjects}`,
        level: levels[between(0, 3)],
        conditions: someOf(conditions, among).map(conditionOn),
      }));

      for (const [answered, count, agent] of agents) {
        const started = performance.now();
        assert.equal((await agent.call("quotes/list")).quotes.length, count);
        const elapsed = Math.round(performance.now() - started);
        console.log(`${subjects} subjects, conditions on ${conditions} of ${among} questions, ${count} quotes of ${answered} answers: ${elapsed} ms`);
        assert.ok(elapsed < 5000 * (count / 10_000), "the list is too slow");

        // An open page follows this, and would ask for it every 2 seconds if it took 250 ms.
        const asked = performance.now();
        await agent.call("quotes/list_stamp");
        assert.ok(performance.now() - asked < 250 * (count / 10_000), "the stamp is too slow");
      }

      for (const { id, revision } of (await lead.call("notes/guidebook")).notes) {
        await lead.call("notes/set_withdrawn", { id, revision, is_withdrawn: true });
        await lead.call("notes/delete", { id, revision: revision + 1 });
      }
    }
  }
});
