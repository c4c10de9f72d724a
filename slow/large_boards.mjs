#!/usr/bin/env node
// Times the built page in Chromium on the largest boards, and fails if a step is too slow.
//
//     stet build && slow/large_boards.mjs [SITE [WORD]]
import { spawn } from "node:child_process";
import { once } from "node:events";
import { mkdtempSync, readFileSync, rmSync } from "node:fs";
import { createServer } from "node:http";
import { tmpdir } from "node:os";
import { extname, join } from "node:path";

const [folder = "site/tmp/site", word = ""] = process.argv.slice(2);

// In seconds.
const limits = { load: 5, minute: 2, handover: 5, shift_change: 15 };

// It's 07:00 on the page until it's told otherwise.
const start = Date.UTC(2027, 2, 1, 7);

let seed = 1;
const below = (limit) => (seed = (seed * 48271) % 2147483647) % limit;
const times = (count, make) => Array.from({ length: count }, (_, id) => make(id));

function board(batteries, scanners, runs, charge = () => 100) {
  return {
    batteries: times(batteries, (id) => ({
      name: `B-${id + 1}`, place: "ready", charge: charge(), since: 0,
    })),
    scanners: times(scanners, (id) => ({ name: `S-${id + 1}`, area: 0 })),
    areas: [{ name: "Main floor" }],
    runs: runs.map(([battery, scanner, used]) => ({
      setup: { battery, scanner, area: 0 },
      charge_out: 100, charge_back: 100 - used, minutes: 480, ended: 0,
    })),
    slots: 200,
  };
}

const uneven = (is_fast) => Math.round((53 + below(7)) * (is_fast ? 1.4 : 1));
const full_history = (scanners) => times(5000, () => {
  const battery = below(300);
  return [battery, below(scanners), uneven(battery % 25 == 0)];
});

const boards = {
  "75 questions": board(300, 250, times(250, (id) => [id, id, id % 10 < 3 ? 78 : 56])),
  "300 uneven pairs": board(300, 300, times(300, (id) => [id, id, uneven(below(3) == 0)])),
  "partly charged": board(
    300, 250, times(250, (id) => [id, id, uneven(below(3) == 0)]), () => 80 + below(21),
  ),
  "a full history": board(300, 150, full_history(150)),
  "a full history of 300 scanners": board(300, 300, full_history(300)),
  "a full history of replaced batteries": board(300, 6, times(5000, (at) => {
    return [Math.floor(at / 17) + below(6), below(6), uneven(false)];
  })),
  "a full history of half of the batteries": board(300, 150, times(5000, (at) => {
    return [below(150) + (at < 2500 ? 0 : 150), below(150), uneven(false)];
  })),
};

const types = { ".html": "text/html", ".js": "text/javascript", ".svg": "image/svg+xml" };
const server = createServer((request, response) => {
  const file = request.url == "/" ? "index.html" : request.url;
  response.setHeader("content-type", types[extname(file)] ?? "text/plain");
  try { response.end(readFileSync(join(folder, file))); } catch { response.end(); }
}).listen(0, "127.0.0.1");
await once(server, "listening");
const address = `http://127.0.0.1:${server.address().port}/`;

const profile = mkdtempSync(join(tmpdir(), "large-boards-"));
const flags = ["--headless", "--remote-debugging-pipe", `--user-data-dir=${profile}`];
if (process.env.STET_NO_BROWSER_SANDBOX) flags.push("--no-sandbox");
const browser = spawn(process.env.CHROME_PATH ?? "chromium", flags, {
  env: { ...process.env, TZ: "UTC" },
  stdio: ["ignore", "ignore", "ignore", "pipe", "pipe"],
  timeout: 20 * 60_000,
});

const waiting = [];
let unread = "", sessionId;
browser.stdio[4].on("data", (data) => {
  const messages = (unread + data).split("\0");
  unread = messages.pop();
  for (const { id, result } of messages.map((text) => JSON.parse(text))) waiting[id]?.(result);
});

const send = (method, params) => new Promise((answer) => {
  const id = waiting.push(answer) - 1;
  browser.stdio[3].write(JSON.stringify({ id, method, params, sessionId }) + "\0");
});

// Runs a step, and then waits until the condition holds and the page has been drawn.
async function seconds(step, condition) {
  const began = performance.now();
  await send("Runtime.evaluate", { expression: step });
  const expression =
    `new Promise((done) => requestAnimationFrame(() => setTimeout(() => done(!!(${condition})))))`;
  while (!(await send("Runtime.evaluate", { expression, awaitPromise: true }))?.result.value);
  return (performance.now() - began) / 1000;
}

const shows = (selector) => `document.querySelector("${selector}")`;
const press = (selector) => `${shows(selector)}.click()`;

const { targetId } = await send("Target.createTarget", { url: "about:blank" });
({ sessionId } = await send("Target.attachToTarget", { targetId, flatten: true }));
await send("Page.enable");

await send("Page.addScriptToEvaluateOnNewDocument", {
  source: `globalThis.now = ${start}; Date.now = () => now`,
});

// The page looks at the clock every five seconds, and plans again when the minute has changed.
async function longest_hang() {
  const until = performance.now() + 6000;
  let longest = await seconds("now += 60_000", "true");
  while (performance.now() < until) longest = Math.max(longest, await seconds("", "true"));
  return longest;
}

for (const [name, site] of Object.entries(boards).filter(([name]) => name.includes(word))) {
  await seconds(`location = "${address}named.txt"`, `location.pathname == "/named.txt"`);
  const save = `localStorage.mode = '"own"'; localStorage.warehouse = '${JSON.stringify({ site })}'`;
  await seconds(save, "true");

  const taken = {
    load: await seconds(`location = "${address}"`, shows("article")),
    minute: await longest_hang(),
    handover: await seconds(press("article .move"), shows("dialog .alert")),
  };

  await seconds(press("dialog footer button"), `!${shows("dialog")}`);
  taken.shift_change = await seconds(press(".shift-change"), shows("dialog .primary"))
    + await seconds(press("dialog .primary"), shows("dialog select"))
    + await seconds(press("dialog .primary"), shows(".stack-in_use article"));
  taken.minute = Math.max(taken.minute, await longest_hang());

  const steps = Object.entries(taken);
  console.log(`${name}: ${steps.map(([step, time]) => `${step} ${time.toFixed(1)} s`).join(", ")}`);
  if (steps.some(([step, time]) => time > limits[step])) process.exitCode = 1;
}

browser.kill();
await once(browser, "exit");
server.close();
rmSync(profile, { recursive: true, force: true, maxRetries: 5 });
