#!/usr/bin/env node
// On a first visit over a slow line, an agent answers as soon as a quote shows. Only the built
// server draws a screen before the page's script has come, so a scene can't try this.
import assert from "node:assert/strict";
import { withChromium } from "./support/chromium.mjs";
import { waitUntil, withOffice } from "./support/office.mjs";

const slowLine = { offline: false, latency: 400, downloadThroughput: 50_000, uploadThroughput: 50_000 };

await withOffice(async ({ lead }) => {
  await lead.call("sample/load");
  const id = await lead.call("quotes/start", { customer: { name: "Pat" } });

  await withChromium(async openTab => {
    const tab = await openTab(lead);
    await tab.send("Network.emulateNetworkConditions", slowLine);
    await tab.visit(`/quotes/${id}`);
    await tab.click(".ask-next button", "Short-term rental");
    await tab.click(".form-panel button", "Metal");

    const saved = async () => (await lead.call("quotes/one", { id })).saved.answers;
    await waitUntil("both answers are saved", async () => (await saved()).length === 2, 20);
    assert.deepEqual(await saved(), [[1, { choice: 3 }], [4, { choice: 2 }]]);
  });
});
