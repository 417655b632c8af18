#!/usr/bin/env node
// Puts long sheets and wide ones through the built page in Chromium, answers their questions, and checks
// every row that comes out, in both forms. It also prints how long each step took.
import assert from "node:assert/strict";
import { spawn, spawnSync } from "node:child_process";
import { once } from "node:events";
import fs from "node:fs";
import http from "node:http";
import os from "node:os";
import path from "node:path";

const rowCount = 20_000;
const chromium = process.env.CHROME_PATH ?? "chromium";

const pad = (n) => String(n).padStart(2, "0");
const dayCount = (m, d) => `${Date.UTC(2025, m - 1, d) / 86_400_000 + 25_569}`;
const months = "Jan Feb Mar Apr May Jun Jul Aug Sep Oct Nov Dec".split(" ");
const withNames = (text) => text.replace(/(\d{4})-(\d\d)-(\d\d)/g, (_, y, m, d) => `${d} ${months[m - 1]} ${y}`);

// Returns the sheet as its offices wrote it, and as it should leave after the buttons are pressed.
function mixedSheet() {
  const offices = Object.entries({
    London: (m, d) => `${pad(d)}/${pad(m)}/2025`,
    Chicago: (m, d) => `${m}/${d}/25`,
    Osaka: (m, d) => `25/${pad(m)}/${pad(d)}`,
    Berlin: dayCount,
    Toronto: (m, d) => `${pad(m)}/${pad(d)}/25`,
  });
  let written = "Office,Ordered,Shipped\n";
  let expected = written;
  for (let row = 0; row < rowCount; row++) {
    const [office, write] = offices[row % offices.length];
    const month = (row % 12) + 1;
    // Toronto's days never pass 12, so it has to be asked about.
    const day = (row % (office === "Toronto" ? 11 : 23)) + 1;
    written += `${office},${write(month, day)},${write(month, day + 1)}\n`;
    expected += `${office},2025-${pad(month)}-${pad(day)},2025-${pad(month)}-${pad(day + 1)}\n`;
  }
  return { written, expected, buttons: ["Month first", "Weekdays"] };
}

// A month-first spreadsheet has swapped every date that it could, so each column has a suspect batch.
function swappedSheet() {
  const write = (m, d) => (d <= 12 ? dayCount(d, m) : `${d}/${pad(m)}/2025`);
  let written = "Office,Ordered,Shipped\n";
  let expected = written;
  for (let row = 0; row < rowCount; row++) {
    const [month, day] = [(row % 12) + 1, (row % 23) + 1];
    written += `Leeds,${write(month, day)},${write(month, day + 1)}\n`;
    expected += `Leeds,2025-${pad(month)}-${pad(day)},2025-${pad(month)}-${pad(day + 1)}\n`;
  }
  return { written, expected, hasHint: true, buttons: ["Swapped", "Swapped"] };
}

// A table that left with month names keeps them, though no form has been chosen.
function secondRun() {
  const written = withNames(mixedSheet().expected);
  return { written, expected: written, buttons: [] };
}

// A spreadsheet has saved 25 dates with commas out to its last column. Each step takes under a second,
// so the limit leaves room for a slow machine.
function paddedSheet(width) {
  const padding = ",".repeat(width - 2);
  const sheet = (date) => `Office,Date${padding}\n${`Leeds,${date}${padding}\n`.repeat(25)}`;
  return { written: sheet("25/02/2026"), expected: sheet("2026-02-25"), buttons: [], limitMs: 10_000 };
}

// As many filled columns as the page accepts, padded to nearly as many cells.
function widestSheet() {
  const line = (office, date) => `${office},${date}${",x".repeat(254)}${",".repeat(16_384 - 256)}\n`;
  const sheet = (date) => line("Office", "Date") + line("Leeds", date).repeat(1219);
  return { written: sheet("25/02/2026"), expected: sheet("2026-02-25"), buttons: [] };
}

// This runs in the page, and returns how long after a reload the table showed.
async function timeToShow() {
  while (!document.querySelector("#table .date")) await new Promise((resume) => setTimeout(resume, 10));
  return Math.round(performance.now());
}

// This runs in the page.
async function untangle({ written, hasHint, buttons }) {
  const times = {};
  const pause = () => new Promise((resume) => setTimeout(resume, 10));
  const button = async (start) => {
    for (;; await pause()) {
      const unpressed = document.querySelectorAll("button:not([aria-pressed=true])");
      const found = [...unpressed].find((it) => it.textContent.startsWith(start));
      if (found) return found;
    }
  };
  const timed = async (name, step) => {
    const start = performance.now();
    await step();
    await pause();
    times[name] = Math.round(performance.now() - start);
  };

  let copied;
  navigator.clipboard.writeText = async (text) => void (copied = text);
  await button("Untangle");
  await timed("Open", async () => {
    const dataTransfer = new DataTransfer();
    dataTransfer.items.add(new File([written], "large.csv"));
    document.querySelector(".drop-zone").dispatchEvent(new DragEvent("drop", { dataTransfer, bubbles: true }));
    await button("New sheet");
  });
  // Osaka's dates could be in other years, so 2025 isn't offered.
  for (const field of document.querySelectorAll('input[aria-label$=" year"]')) {
    field.value = "2025";
    field.dispatchEvent(new Event("input", { bubbles: true }));
    await pause();
  }
  await timed("Set", async () => (await button("Set")).click());
  if (hasHint) {
    const hints = document.querySelector('select[aria-label="Add a hint"]');
    hints.value = "0";
    await timed("Hint", () => hints.dispatchEvent(new Event("change", { bubbles: true })));
  }
  for (const name of [...buttons, "Copy the table"]) {
    await timed(name, async () => (await button(name)).click());
  }
  const byDefault = copied;
  const form = document.querySelector(".takeaway select");
  form.value = "month_names";
  await timed("Month names", () => form.dispatchEvent(new Event("change", { bubbles: true })));
  await timed("Copy again", async () => (await button("Copy the table")).click());
  return { byDefault, named: copied, times };
}

async function serve(folder) {
  const types = { ".html": "text/html", ".js": "text/javascript", ".mjs": "text/javascript" };
  const server = http.createServer((request, response) => {
    const file = path.join(folder, request.url === "/" ? "index.html" : request.url);
    if (!fs.existsSync(file)) return response.writeHead(404).end();
    response.writeHead(200, { "content-type": types[path.extname(file)] ?? "text/plain" });
    response.end(fs.readFileSync(file));
  });
  await once(server.listen(0, "127.0.0.1").unref(), "listening");
  return `http://127.0.0.1:${server.address().port}/`;
}

// Returns a function that sends one DevTools command over the browser's pipes.
function connect(browser) {
  const waiting = new Map();
  let unread = "";
  browser.stdio[4].setEncoding("utf8").on("data", (chunk) => {
    unread += chunk;
    if (!chunk.includes("\0")) return;
    const messages = unread.split("\0");
    unread = messages.pop();
    for (const { id, result, error } of messages.map((text) => JSON.parse(text))) {
      waiting.get(id)?.(result ?? { exceptionDetails: error });
    }
  });
  return (method, params, sessionId) =>
    new Promise((resolve) => {
      const id = waiting.size + 1;
      waiting.set(id, resolve);
      browser.stdio[3].write(`${JSON.stringify({ id, method, params, sessionId })}\0`);
    });
}

if (spawnSync(chromium, ["--version"]).error) {
  fs.writeFileSync(process.env.SKIP_FILE, "Chromium wasn't found.");
  process.exit(0);
}

const profile = fs.mkdtempSync(path.join(os.tmpdir(), "untangler-"));
const flags = ["--headless", "--no-sandbox", "--remote-debugging-pipe", `--user-data-dir=${profile}`];
const browser = spawn(chromium, flags, { stdio: ["ignore", "ignore", "ignore", "pipe", "pipe"], timeout: 180_000 });
const send = connect(browser);
try {
  const url = await serve(process.env.SITE);
  const sheets = [mixedSheet(), swappedSheet(), secondRun(), paddedSheet(1024), paddedSheet(16_384), widestSheet()];
  for (const { expected, limitMs, ...job } of sheets) {
    const { targetId } = await send("Target.createTarget", { url: "about:blank" });
    const { sessionId } = await send("Target.attachToTarget", { targetId, flatten: true });
    const visitAndRun = async (run) => {
      await send("Page.navigate", { url }, sessionId);
      const expression = `(${run})(${JSON.stringify(job)})`;
      const reply = await send("Runtime.evaluate", { expression, awaitPromise: true, returnByValue: true }, sessionId);
      assert.equal(reply.exceptionDetails, undefined);
      return reply.result.value;
    };

    const { byDefault, named, times } = await visitAndRun(untangle);
    assert.equal(byDefault, expected.replaceAll(",", "\t"));
    assert.equal(named, withNames(expected).replaceAll(",", "\t"));
    if (limitMs) {
      times.Reload = await visitAndRun(timeToShow);
      for (const [step, ms] of Object.entries(times)) assert.ok(ms < limitMs, `${step} took ${ms} ms`);
    }
    const lines = expected.trimEnd().split("\n");
    console.log(`${lines.length - 1} rows of ${lines[0].split(",").length} came out right. Times in ms:`, times);
  }
} finally {
  send("Browser.close");
  await once(browser, "exit");
  fs.rmSync(profile, { recursive: true, force: true, maxRetries: 10 });
}
