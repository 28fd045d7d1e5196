// Tabs in a real Chromium, on the real clock, for what a scene can't show.
import assert from "node:assert/strict";
import { spawn } from "node:child_process";
import { once } from "node:events";
import { mkdtempSync, rmSync } from "node:fs";
import { tmpdir } from "node:os";
import { setTimeout as sleep } from "node:timers/promises";
import { base, waitUntil } from "./office.mjs";

// Gives `work` a function that opens a blank tab for a person, in a browser of their own.
export async function withChromium(work) {
  const profile = mkdtempSync(`${tmpdir()}/chromium-`);
  const flags = ["--headless", "--no-sandbox", "--remote-debugging-pipe", `--user-data-dir=${profile}`];
  const stdio = ["ignore", "ignore", "ignore", "pipe", "pipe"];
  const chromium = spawn(process.env.CHROME_PATH ?? "chromium", flags, { stdio, timeout: 600_000 });
  const [waiting, requests] = [new Map(), new Map()];
  let [lastId, unread] = [0, ""];

  chromium.stdio[4].setEncoding("utf8").on("data", chunk => {
    const messages = (unread + chunk).split("\0");
    unread = messages.pop();
    for (const message of messages.map(text => JSON.parse(text))) {
      waiting.get(message.id)?.(message);
      if (message.method === "Network.requestWillBeSent") requests.get(message.sessionId).push(message.params.request.url);
    }
  });

  async function send(method, params, sessionId) {
    const id = ++lastId;
    chromium.stdio[3].write(`${JSON.stringify({ id, method, params, sessionId })}\0`);
    const { result, error } = await new Promise(resolve => waiting.set(id, resolve));
    assert.ok(!error, `${method}: ${error?.message}`);
    return result;
  }

  async function openTab(person) {
    const { browserContextId } = await send("Target.createBrowserContext");
    const { targetId } = await send("Target.createTarget", { url: "about:blank", browserContextId, width: 1280, height: 800 });
    const { sessionId } = await send("Target.attachToTarget", { targetId, flatten: true });
    const tab = {
      requests: [],
      send: (method, params) => send(method, params, sessionId),
      visit: path => tab.send("Page.navigate", { url: base + path }),
      run: async expression => (await tab.send("Runtime.evaluate", { expression, returnByValue: true })).result.value,
      texts: async selector => (await tab.run(`[...document.querySelectorAll("${selector}")].map(it => it.innerText.trim())`)) ?? [],

      // Waits for the target to show, and then for the page to stop guarding against a double click.
      async click(selector, text = "") {
        await waitUntil(`${selector} ${text} shows`, () => tab.middleOf(selector, text));
        await sleep(600);
        const at = { ...(await tab.middleOf(selector, text)), button: "left", clickCount: 1 };
        for (const type of ["mousePressed", "mouseReleased"]) await tab.send("Input.dispatchMouseEvent", { type, ...at });
      },

      async type(selector, text) {
        await tab.click(selector);
        await tab.send("Input.insertText", { text });
      },

      middleOf: (selector, text) => tab.run(`{
        const box = [...document.querySelectorAll("${selector}")].find(it => it.checkVisibility() && it.innerText.includes("${text}"))?.getBoundingClientRect();
        box && ({ x: box.x + box.width / 2, y: box.y + box.height / 2 });
      }`),
    };

    requests.set(sessionId, tab.requests);
    await tab.send("Network.enable");
    for (const [name, value] of person.cookie.split("; ").map(it => it.split("="))) {
      await tab.send("Network.setCookie", { name, value, url: base, secure: name.startsWith("__") });
    }
    return tab;
  }

  try {
    await work(openTab);
  } finally {
    send("Browser.close").catch(() => {});
    await once(chromium, "exit");
    rmSync(profile, { recursive: true, force: true, maxRetries: 5 });
  }
}
