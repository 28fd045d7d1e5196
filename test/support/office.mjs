// The built server, and people who call it, for the scripts in test/ and slow/.
import assert from "node:assert/strict";
import { spawn } from "node:child_process";
import { readFileSync } from "node:fs";
import { setTimeout as sleep } from "node:timers/promises";

export const base = process.env.URL;
const password = "a-long-test-password";
const leadEmail = "lead@example.com";

class Person {
  cookie = "";

  async call(name, args = {}) {
    const reply = await fetch(`${base}/_calls/${name}`, {
      method: "POST",
      headers: { "content-type": "application/json", origin: base, cookie: this.cookie, "idempotency-key": crypto.randomUUID() },
      body: JSON.stringify(args),
    });
    const text = await reply.text();
    assert.ok(reply.ok, `${name}: ${reply.status} ${text}`);
    this.cookie ||= reply.headers.getSetCookie().map(line => line.split(";")[0]).join("; ");
    return text && JSON.parse(text);
  }

  answer(id, question_id, answer, shown = null) {
    return this.call("quotes/set_answer", { id, question_id, meaning: 0, shown, answer });
  }

  // Returns the referral's id.
  async refer(id, message = "") {
    const copy = await this.call("quotes/copy_to_send", { id });
    const revisions = notes => notes.map(note => [note.id, note.revision]);
    const rest = { ...copy, standing: [], undecided: [] };
    const seen = { rest, standing: revisions(copy.standing), undecided: revisions(copy.undecided) };
    return this.call("quotes/refer", { id, seen, message });
  }

  approve(id, comment = "") {
    return this.call("referrals/decide", { id, ruling: "approve", comment });
  }
}

async function signIn(email) {
  const person = new Person();
  await person.call("account/sign_in", { email, password });
  return person;
}

// Returns how many milliseconds passed before `condition` was true.
export async function waitUntil(what, condition, seconds = 30) {
  const started = performance.now();
  while (!(await condition())) {
    assert.ok(performance.now() - started < seconds * 1000, `after ${seconds} s, it's still not so that ${what}`);
    await sleep(50);
  }
  return Math.round(performance.now() - started);
}

// Starts a server with no data, and stops it once `work` is done.
export async function withOffice(work) {
  const env = { ...process.env, SMTP: "log", ADMIN_EMAIL: leadEmail, ADMIN_PASSWORD: password };
  const server = spawn(process.env.PROGRAM, { env, timeout: 600_000 });
  let printed = "";
  for (const output of [server.stdout, server.stderr]) output.on("data", chunk => { printed += chunk; });

  try {
    await waitUntil("the server has started", () => fetch(`${base}/healthz`).then(reply => reply.ok, () => false));
    const lead = await signIn(leadEmail);

    // The server prints its mail, which has the invitation's link.
    async function invite(name, role) {
      const email = `${name.toLowerCase()}@example.com`;
      const code = () => printed.match(/\/reset#([\w.-]+)/)?.[1];
      printed = "";
      await lead.call("people/invite", { name, email, role });
      await waitUntil("the invitation has been sent", code);
      await lead.call("reset/set_password", { code: code(), password });
      return signIn(email);
    }

    // How many cores the server keeps busy over the next few seconds. Linux counts in hundredths.
    async function coresUsed(seconds) {
      const ticks = () => readFileSync(`/proc/${server.pid}/stat`, "utf8").split(") ")[1].split(" ").slice(11, 13).reduce((a, b) => +a + +b);
      const before = ticks();
      await sleep(seconds * 1000);
      return (ticks() - before) / 100 / seconds;
    }

    await work({ lead, invite, coresUsed });
  } finally {
    server.kill();
  }
}
