// Made-up forms, notes and quotes, which are the same on every run.
let seed = 1;

// A whole number from `low` to `high`, including both.
export function between(low, high) {
  seed = (seed * 48_271) % 2_147_483_647;
  return low + (seed % (high - low + 1));
}

export function someOf(count, total) {
  const picked = new Set();
  while (picked.size < count) picked.add(between(1, total));
  return [...picked];
}

export const times = (count, make) => Array.from({ length: count }, (_, n) => make(n));
export const choices = count => ({ choice: times(count, n => ({ id: n + 1, label: `Choice ${n + 1}` })) });
export const years = { number: { unit: "years", least: 0, most: 150 } };
export const levels = ["decline", "refer", "act", "inform"];

// Each note names up to 40 of 50 states and a lowest age, so that many apply to any customer.
export const statesAndAges = {
  kinds: [choices(50), years],
  note: n => ({
    subject: `Subject ${n % 10}`,
    level: levels[n % 97 === 0 ? 0 : n % 31 === 0 ? 1 : between(2, 3)],
    conditions: [
      { question: 1, test: { one_of: someOf(between(1, 40), 50) } },
      { question: 2, test: { range: { low: between(1, 40) } } },
    ],
  }),
  answers: () => [[1, { choice: between(1, 50) }], [2, { number: between(0, 59) }]],
};

// Subject n has a ladder of ten notes on question n, each narrower than the one before. Each of the
// five answers makes a whole ladder apply, so 5 notes stand, 45 are overridden and 250 are undecided.
export const ladders = {
  kinds: times(40, () => years),
  note(n) {
    const [question, low] = [Math.floor(n / 10) + 1, (n % 10) + 1];
    return { subject: `Subject ${question}`, conditions: [{ question, test: { range: { low } } }] };
  },
  answers: () => times(5, n => [n + 1, { number: 50 }]),
};

export async function addForm(underwriter, kinds) {
  for (const [n, kind] of kinds.entries()) {
    await underwriter.call("questionnaire/add", { fields: { label: `Q${n + 1}`, prompt: `Question ${n + 1}?`, kind } });
  }
}

export async function addNotes(underwriter, note) {
  for (let n = 0; n < 300; n++) {
    await underwriter.call("notes/post", { advice: { title: `Note ${n + 1}`, body: "x".repeat(2000), ...note(n) } });
  }
}

export async function addQuotes(agent, count, answers) {
  const left = times(count, n => [`Customer ${n}`, answers()]);
  await Promise.all(times(50, async () => {
    while (left.length > 0) {
      const [name, given] = left.pop();
      const id = await agent.call("quotes/start", { customer: { name } });
      for (const [question, answer] of given) await agent.answer(id, question, answer);
    }
  }));
}
